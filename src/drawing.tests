import ./command
import ./field { Field }
import ./grid { ball }
import ./joins { Joins }
import ./samples { klein_bottle, yard }

test "a path shows its headings, and numbers both ends of each wrap" {
  shot = yard().shoot(klein_bottle(), ball(0, 1, :w))
  expect draw(yard(), shot.path) == """
                    red            blue
               a   b   c   d   e   f   g   h
             o═══════════════o═══════════════o
          1  ║ ·   ·   ·   ·   ·   ·   ·   · ║
             ║                               ║
          2  1(←) Ann  ·   ·  TOM  ·  Ben  · ║
     teal    ║                               ║  green
          3  ║ ·   ·   ·  KIM [G]──←───←───← 1
             ║                               ║
          4  ║ ·  ( )  ·   ·   ·   ·   ·   · ║
             o═══════════════o═══════════════o
                   pink            gold
    """
}

test "any shot fits in 80 columns, and hides no child" (level: Level, number: u64, at: u8) {
  field = Field.deal(level, number)
  playground = field.playground
  shot = playground.shoot(field.secrets().joins, playground.shots()[at % 32])
  picture = draw(playground, shot.path)
  expect picture.lines().all(line => line.char_count() <= 80)
  expect playground.children.all(child => picture.contains(names.child(child)))
  for edge in 0..level.edge_count() { expect picture.contains(names.edge(edge)) }
}

// A picture as a player reads it, who finds a square by the letters and numbers that are printed.
data Picture { lines: List<List<Char>> }

fn Picture.of(text: Str) -> Picture {
  Picture { lines: text.lines().map(line => line.pad_end(80).char_list()) }
}

fn Picture.at(self, point: Point) -> Char { @lines[point.y][point.x] }

fn Picture.find(self, square: Square) -> Point {
  x = @lines[1].find("abcdefghijkl".char_list()[square.column]) else panic("no such column")
  number = "12345678".char_list()[square.row]
  y = @lines.find_where(line => line[5..8].has(number)) else panic("no such row")
  Point { x, y }
}

fn Point.moved(self, east: Int, south: Int) -> Point { Point { x: @x + east, y: @y + south } }

// Returns the first point in this direction that has one of the characters.
fn Picture.walk(self, from: Point, east: Int, south: Int, until: Str) -> Point {
  var point = from
  while not until.char_list().has(@at(point)) { point = point.moved(east, south) }
  point
}

fn Picture.text_in(self, top_left: Point, bottom_right: Point) -> Text {
  @lines[top_left.y..bottom_right.y + 1]
    .flat_map(line => line[top_left.x..bottom_right.x + 1].map(char => "{char}"))
    .join("")
}

// Follows a straight kick to the boundary, and reads the label between the posts on either side.
fn Picture.label_ahead(self, kick: Ball) -> Text {
  (east, south) = (kick.heading.east, kick.heading.south)
  hit = @walk(@find(kick.square), east, south, until: "═║")
  first = @walk(hit, -south.abs(), -east.abs(), until: "o")
  last = @walk(hit, south.abs(), east.abs(), until: "o")
  label = match kick.heading {
    :n => @text_in(Point { ..first, y: 0 }, Point { ..last, y: 0 })
    :s => @text_in(first.moved(0, 1), last.moved(0, 1))
    :w => @text_in(Point { ..first, x: 0 }, last.moved(-4, 0))
    else => @text_in(first.moved(1, 0), Point { ..last, x: 79 })
  }

  label.trim()
}

test "the label that a ball rolls toward is the name to type for the edge that it meets" {
  level = each(Level.all)
  playground = Playground { ..yard(), level, goal: Square { column: -1, row: -1 }, children: [] }
  picture = Picture.of(draw(Playground { ..yard(), level }, []))
  for square in level.squares() {
    for heading in [Heading.n, :e, :s, :w] {
      kick = Ball { square, heading }
      ending = playground.shoot(Joins.empty(level), kick).ending
      :unjoined(edge) = ending else panic("nothing else is in the way")
      expect command.parse(level, "unjoin {picture.label_ahead(kick)}") == :unjoin(edge)
    }
  }
}

test "the map has everything on its own square, and nothing else" (level: Level, number: u64) {
  playground = Field.deal(level, number).playground
  picture = Picture.of(draw(playground, []))
  for square in level.squares() {
    expected = if square == playground.goal {
      "[G]"
    } else if playground.spots.has(square) {
      "( )"
    } else if playground.children.first_where(child => child.square == square) is some(child) {
      names.child(child)
    } else {
      " · "
    }

    at = picture.find(square)
    expect picture.text_in(at.moved(-1, 0), at.moved(1, 0)) == expected
  }
}
