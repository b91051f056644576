// The playground's squares and its boundary, which is cut into edges with a post between each two.
// Nothing here knows how the edges are joined.

// How many squares long an edge is.
pub const edge_length = 4
pub const max_edges = 10

// `roll` is how many squares a practice kick rolls. `defenders` are among the `children`. A scoring
// shot goes through at least `wraps` edges.
pub table Level | columns: Int | rows: Int | roll: Int | children: Int | defenders: Int
    | wraps: Int {
  small  | 8  | 4 | 9  | 8  | 3 | 2
  medium | 8  | 8 | 17 | 14 | 5 | 3
  large  | 12 | 8 | 21 | 20 | 7 | 4
}

// Edges are numbered clockwise from the top left corner.
pub type Edge = Int where 0 <= it < max_edges

pub fn Level.edge_count(self) -> Int { 2 * (@columns + @rows) / edge_length }

// Square a1 is at the top left, in column 0 and row 0.
pub data Square { column: Int, row: Int }

pub fn Level.has(self, square: Square) -> Bool {
  0 <= square.column < @columns and 0 <= square.row < @rows
}

pub fn Level.squares(self) -> List<Square> {
  claim every square in result { @has(square) }

  List.filled_by(@columns * @rows, at => Square { column: at % @columns, row: at / @columns })
}

pub table Heading | east: Int | south: Int {
  n               | 0         | -1
  ne              | 1         | -1
  e               | 1         | 0
  se              | 1         | 1
  s               | 0         | 1
  sw              | -1        | 1
  w               | -1        | 0
  nw              | -1        | -1
}

table heading_of(east: Int, south: Int) -> Heading {
  0  | -1 => :n
  1  | -1 => :ne
  1  | 0  => :e
  1  | 1  => :se
  0  | 1  => :s
  -1 | 1  => :sw
  -1 | 0  => :w
  -1 | -1 => :nw
  _  | _  => panic("a heading goes to a neighboring square")
}

// A rolling ball, or a kick that's about to be taken.
pub data Ball { square: Square, heading: Heading }

pub fn Ball.reversed(self) -> Ball {
  claim result.square == @square
  claim result.heading.east == -@heading.east and result.heading.south == -@heading.south

  Ball { square: @square, heading: heading_of(-@heading.east, -@heading.south) }
}

// One way to leave over an edge. `lane` is which of the edge's squares the ball leaves from, and
// `slant` is how far it moves along the edge as it does so. Both count clockwise.
pub data Exit { edge: Edge, lane: Int, slant: Int }
  where 0 <= lane < edge_length and -1 <= slant <= 1 and 0 <= lane + slant < edge_length

// What a ball meets in its next step.
pub type Ahead = square(Square) | edge(Exit) | post

pub fn Level.ahead(self, ball: Ball) -> Ahead {
  require @has(ball.square)

  Square { column, row } = ball.square
  east = ball.heading.east
  south = ball.heading.south
  next = Square { column: column + east, row: row + south }

  if next.row < 0 { return boundary_at(column, east) }
  if next.column >= @columns { return boundary_at(@columns + row, south) }
  if next.row >= @rows { return boundary_at(2 * @columns + @rows - 1 - column, -east) }
  if next.column < 0 { return boundary_at(2 * (@columns + @rows) - 1 - row, -south) }
  :square(next)
}

// `distance` counts squares clockwise around the boundary from the top left corner.
fn boundary_at(distance: Int, slant: Int) -> Ahead {
  lane = distance % edge_length
  if not (0 <= lane + slant < edge_length) { return :post }
  :edge(Exit { edge: distance / edge_length, lane, slant })
}

// Returns the ball that's about to leave by this exit.
pub fn Level.ball_at(self, exit: Exit) -> Ball {
  require exit.edge < @edge_count()

  top = exit.edge * edge_length + exit.lane
  right = top - @columns
  bottom = right - @rows
  left = bottom - @columns

  if right < 0 { return ball(top, 0, heading_of(exit.slant, -1)) }
  if bottom < 0 { return ball(@columns - 1, right, heading_of(1, exit.slant)) }
  if left < 0 {
    return ball(@columns - 1 - bottom, @rows - 1, heading_of(-exit.slant, 1))
  }

  ball(0, @rows - 1 - left, heading_of(-1, -exit.slant))
}

pub fn ball(column: Int, row: Int, heading: Heading) -> Ball {
  Ball { square: Square { column, row }, heading }
}

pub proof fn exit_names_its_ball(level: Level, leaving: Ball) {
  require level.has(leaving.square)

  claim if level.ahead(leaving) is :edge(exit) {
    exit.edge < level.edge_count() and level.ball_at(exit) == leaving
  }
}

pub proof fn ball_takes_its_exit(level: Level, exit: Exit) {
  require exit.edge < level.edge_count()

  claim level.has(level.ball_at(exit).square) and level.ahead(level.ball_at(exit)) == :edge(exit)
}
