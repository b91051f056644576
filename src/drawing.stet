// Draws the playground as lines of text. A square is four characters wide and two high, which looks
// about square in a terminal, and leaves room between squares for the ball's trail.
import ./grid { Ball, Heading, Level, Square, edge_length }
import ./names
import ./playground { Playground }

const margin = 9
const header = 2

// Positions are measured from the playground's top left post. Labels go outside that.
type Canvas { lines: List<List<Char>> }

data Point { x: Int, y: Int }

fn Canvas.new(level: Level) -> Canvas {
  line = List.filled(4 * level.columns + 2 * margin, Char(' '))
  Canvas { lines: List.filled(2 * level.rows + header + 2, line) }
}

// Centers the text on the point.
fn Canvas.write(edit self, at: Point, text: Str) {
  chars = text.char_list()
  for index, char in chars {
    @lines[header + at.y][margin + at.x - chars.size / 2 + index] = char
  }
}

fn Canvas.text(self) -> Text {
  @lines.map(line => "{line.map(char => "{char}").join("").trim_end()}").join("\n")
}

fn middle(square: Square) -> Point { Point { x: 4 * square.column + 2, y: 2 * square.row + 1 } }

fn Canvas.draw_boundary(edit self, level: Level) {
  width = 4 * level.columns
  height = 2 * level.rows
  for y in 0..=height {
    for x in 0..=width {
      if 0 < x < width and 0 < y < height { continue }
      is_post = x % (4 * edge_length) == 0 and y % (2 * edge_length) == 0
      @write(Point { x, y }, if is_post { "o" } else if y % height == 0 { "═" } else { "║" })
    }
  }

  for column in 0..level.columns {
    @write(Point { x: 4 * column + 2, y: -1 }, names.column(column))
  }

  for row in 0..level.rows { @write(Point { x: -3, y: 2 * row + 1 }, "{row + 1}") }

  across = level.columns / edge_length
  down = level.rows / edge_length
  for at in 0..across {
    x = 4 * edge_length * at + 2 * edge_length
    @write(Point { x, y: -2 }, names.edge(at))
    @write(Point { x: width - x, y: height + 1 }, names.edge(across + down + at))
  }

  for at in 0..down {
    y = 2 * edge_length * at + edge_length
    @write(Point { x: width + 5, y }, names.edge(across + at))
    @write(Point { x: -6, y: height - y }, names.edge(2 * across + down + at))
  }
}

table arrow(heading: Heading) -> Str {
  :n  => "↑"
  :ne => "↗"
  :e  => "→"
  :se => "↘"
  :s  => "↓"
  :sw => "↙"
  :w  => "←"
  :nw => "↖"
}

table stroke(heading: Heading) -> Str {
  :n or :s   => "│"
  :e or :w   => "───"
  :ne or :sw => "/"
  :nw or :se => `\`
}

// The point halfway to the ball's next square, which may be on the boundary.
fn halfway(ball: Ball) -> Point {
  at = middle(ball.square)
  Point { x: at.x + 2 * ball.heading.east, y: at.y + ball.heading.south }
}

fn Canvas.draw_path(edit self, level: Level, path: [Ball]) {
  // Marks are gathered first, since a path can visit one point twice.
  var marks = Map<Point, Text>(), wraps = 0
  for at, ball in path {
    mark(edit marks, middle(ball.square), arrow(ball.heading), if_shared: "+")
    next = path.get(at + 1) else break
    match level.ahead(ball) {
      :square(_) => mark(edit marks, halfway(ball), stroke(ball.heading), if_shared: "X")
      :post => {}
      :edge(_) => {
        wraps += 1
        mark(edit marks, halfway(ball), "{wraps}", if_shared: "*")
        mark(edit marks, halfway(next.reversed()), "{wraps}", if_shared: "*")
      }
    }
  }

  for point, text in marks {
    // A second digit on the right boundary goes outside, where no child's name can cover it.
    nudge = if point.x == 4 * level.columns { text.size / 2 } else { 0 }
    @write(Point { ..point, x: point.x + nudge }, text)
  }
}

fn mark(edit marks: Map<Point, Text>, at: Point, text: Str, if_shared: Str) {
  edit current = marks.get_or_insert(at, text)
  if current != text { current = if_shared }
}

// Draws the playground with a ball's path over it, which may be empty. Each time that the ball
// wraps, the same number marks where it left and where it came back.
pub fn draw(playground: Playground, path: [Ball]) -> Text {
  var canvas = Canvas.new(playground.level)
  canvas.draw_boundary(playground.level)
  for square in playground.level.squares() { canvas.write(middle(square), "·") }
  canvas.draw_path(playground.level, path)

  for spot in playground.spots {
    inside = if path.first_where(ball => ball.square == spot) is some(ball) {
      arrow(ball.heading)
    } else {
      " "
    }

    canvas.write(middle(spot), "({inside})")
  }

  for child in playground.children { canvas.write(middle(child.square), names.child(child)) }
  canvas.write(middle(playground.goal), "[G]")
  canvas.text()
}
