import ./grid { Heading, ball }

fn joined(level: Level, edge: Edge, partner: Edge, twist: Twist) -> Joins {
  var joins = Joins.empty(level)
  joins.join(edge, Link { partner, twist })
  joins
}

test "a plain join of opposite edges wraps straight around" {
  expect joined(:small, 0, 4, :plain).step(ball(1, 0, :ne)) == ball(2, 3, :ne)
}

test "a mirrored join swaps left and right" {
  expect joined(:small, 0, 4, :mirrored).step(ball(1, 0, :ne)) == ball(1, 3, :nw)
}

test "a join of the top to the side turns the ball" {
  expect joined(:small, 0, 2, :plain).step(ball(0, 0, :n)) == ball(7, 3, :w)
}

test "a ball bounces straight back from a post" {
  expect Joins.empty(:small).step(ball(3, 0, :ne)) == ball(3, 0, :sw)
}

test "joining an edge again frees its old partner" {
  var joins = joined(:small, 0, 4, :plain)
  joins.join(0, Link { partner: 1, twist: :mirrored })
  expect joins == joined(:small, 1, 0, :mirrored)
  expect joins.step(ball(1, 3, :s)) is none
}

// The model below glues the edges as one would glue paper. It measures in half squares, so that the
// middle of a square and the point where a ball crosses an edge are both whole numbers.
data Point { x: Int, y: Int }

fn Point.plus(self, times: Int, other: Point) -> Point {
  Point { x: @x + times * other.x, y: @y + times * other.y }
}

fn Point.dot(self, other: Point) -> Int { @x * other.x + @y * other.y }

// An edge, as its first post and a unit vector toward its second.
data Seam { post: Point, along: Point }

fn Seam.inward(self) -> Point { Point { x: -@along.y, y: @along.x } }

fn seams(level: Level) -> List<Seam> {
  var seams = List<Seam>(), seam = Seam { post: Point { x: 0, y: 0 }, along: Point { x: 1, y: 0 } }
  for side in [level.columns, level.rows, level.columns, level.rows] {
    for _ in 0..side / 4 {
      seams.push(seam)
      seam.post = seam.post.plus(8, seam.along)
    }

    seam.along = seam.inward()
  }

  seams
}

fn model_step(joins: Joins, start: Ball) -> Ball? {
  var speed = Point { x: start.heading.east, y: start.heading.south }
  var at = Point { x: 2 * start.square.column + 1, y: 2 * start.square.row + 1 }.plus(1, speed)
  all = seams(joins.level)
  for edge, seam in all {
    offset = at.plus(-1, seam.post)
    distance = offset.dot(seam.along)
    if offset.dot(seam.inward()) != 0 or not (0 <= distance < 8) { continue }

    if distance == 0 {
      speed = Point { x: -speed.x, y: -speed.y }
    } else {
      link = try joins.links[edge]
      other = all[link.partner]
      (far, sign) = if link.twist == :plain { (8 - distance, -1) } else { (distance, 1) }
      at = other.post.plus(far, other.along)
      speed = other.inward().plus(sign * speed.dot(seam.along), other.along)
    }

    break
  }

  end = at.plus(1, speed)
  heading = try Heading.all.first_where(each => each.east == speed.x and each.south == speed.y)
  ball(end.x / 2, end.y / 2, heading)
}

test "every step through every possible join matches glued paper" {
  for level in Level.all {
    for edge in 0..level.edge_count() {
      for partner in 0..edge {
        for twist in Twist.all {
          joins = joined(level, edge, partner, twist)
          for square in level.squares() {
            for heading in Heading.all {
              expect joins.step(Ball { square, heading })
                == model_step(joins, Ball { square, heading })
            }
          }
        }
      }
    }
  }
}
