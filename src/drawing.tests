import ./command
import ./field { Field }
import ./grid { ball }
import ./joins { Joins }
import ./samples { klein_bottle, yard }

test "a path shows its headings, and numbers both ends of each wrap" {
  shot = yard().shoot(klein_bottle(), ball(0, 1, :w))
  expect draw(yard(), shot.path) == """
                    red            blue
               a   b   c   d   e   f   g   h
             o═══════════════o═══════════════o
          1  ║ ·   ·   ·   ·   ·   ·   ·   · ║
             ║                               ║
          2  1(←) Ann  ·   ·  TOM  ·  Ben  · ║
     teal    ║                               ║  green
          3  ║ ·   ·   ·  KIM [G]──←───←───← 1
             ║                               ║
          4  ║ ·  ( )  ·   ·   ·   ·   ·   · ║
             o═══════════════o═══════════════o
                   pink            gold
    """
}

fn drawn_solution(level: Level, number: u64) -> Text {
  field = Field.deal(level, number)
  secrets = field.secrets()
  draw(field.playground, field.playground.shoot(secrets.joins, secrets.solution).path)
}

test "a diagonal path that meets itself, in the open and on the edges" {
  expect drawn_solution(:medium, 5) == """
                    red            blue
               a   b   c   d   e   f   g   h
             o═══════════1═══o═══════════5═══o
          1  ║ ·   ·   ↙   ·  (↙)  ·   ·   ↖ ║
             ║       /       /               4
          2  ║ ·   ↙   ·   ↙   ·   ·  EVE Cal║
     lime    ║   /       /                   ║  green
          3  ║Dot  ·  Ivy  ·   ·   ·   ·   · ║
             *       /                       ║
          4  ║ ↖  Fay  ·   ·   ·  Pip ANN  · ║
             o   X                           o
          5  ║ ↙   ↖   ·   ·   ·   ·   ·  UMA║
             1       \\                       4
          6  ║ ·   ·   ↖  Jon ( ) Sue  ·   ↗ ║
     plum    ║           \\               /   ║  gold
          7  ║Tom [G]  ·   ↖  MAX  ·  Ben ( )║
             ║       \\       \\       /       ║
          8  ║ ·  NED  ↖   ·   ↖   ↗  ( )  · ║
             o═══════════5═══o═══*═══════════o
                   teal            pink
    """
}

test "a straight path that turns through its joins, and crosses itself" {
  expect drawn_solution(:medium, 6) == """
                    red            blue
               a   b   c   d   e   f   g   h
             o═══════════════o═════════════2═o
          1  1 →───→───→───→───→───→───→───+ 2
             ║                             │ ║
          2  ║KIM ( ) Jon  ·  Ben  ·  ( )  ↓ ║
     lime    ║                             │ ║  green
          3  ║ ·   ·  Oli  ·   ·   ·   ·  Eve║
             ║                             │ ║
          4  ║ ·  NED  ·  DOT  ·   ·   ·   ↓ ║
             o                             │ o
          5  ║ ·   ·  [G]──←───←───←───←───+ 3
             ║                             │ ║
          6  ║ ·  Max  ·   ·   ·   ·   ·  Ivy║
     plum    ║                             │ ║  gold
          7  ║ ·   ·  Fay  ·  UMA  ·  ( )  ↓ ║
             ║                             │ ║
          8  ║(↓)  ·   ·  Raj Tom  ·  SUE  ↓ ║
             o═1═════════════o═════════════3═o
                   teal            pink
    """
}

test "a diagonal path on a large field" {
  expect drawn_solution(:large, 1) == """
                    red            blue            green
               a   b   c   d   e   f   g   h   i   j   k   l
             o═══3═══════════o═══════════════o═══════════4═══o
          1  ║ ·   ↖   ·   ·   ·  Dot KIM  ·   ·   ·   ↙  (↘)║
             1       \\                               /       1
          2  ║ ↘   ·   ↖   ·  TOM LEO  ·   ·   ·  [G]  ·   · ║
     navy    ║   \\       \\                                   ║  gold
          3  ║Raj  ↘   ·   ↖   ·  ( )  ·  ( ) BEN Uma  ·   · ║
             ║       \\       \\                               ║
          4  ║ ·   ·   ↘  Fay  ↖   ·   ·   ·   ·   ·   ·   · ║
             o           \\       \\                           o
          5  ║ ·   ·   ·   ↘   ·   ↖   ·   ·   ·  GUS Max  · ║
             ║               \\       \\                       ║
          6  ║ ·  Pip ( )  ·   ↘   ·  Sue  ·   ·   ·  Oli  · ║
     rust    ║                   \\       \\                   ║  pink
          7  ║ ·  Ivy  ·   ·   ·   ↘   ·   ↖   ·  NED  ·  Cal║
             3                       \\       \\               ║
          8  ║Hal  ·  JON  ·   ·  Eve  ↘  Ann  ↖   ·   ·   · ║
             o═══4═══════════o═══════════2═══o═══2═══════════o
                   lime            plum            teal
    """
}

test "any shot fits in 80 columns, and hides no child" (level: Level, number: u64, at: u8) {
  field = Field.deal(level, number)
  playground = field.playground
  shot = playground.shoot(field.secrets().joins, playground.shots()[at % 32])
  picture = draw(playground, shot.path)
  expect picture.lines().all(line => line.char_count() <= 80)
  expect playground.children.all(child => picture.contains(names.child(child)))
  for edge in 0..level.edge_count() { expect picture.contains(names.edge(edge)) }
}

// A picture as a player reads it, who finds a square by the letters and numbers that are printed.
data Picture { lines: List<List<Char>> }

fn Picture.of(text: Str) -> Picture {
  Picture { lines: text.lines().map(line => line.pad_end(80).char_list()) }
}

fn Picture.at(self, point: Point) -> Char { @lines[point.y][point.x] }

fn Picture.find(self, square: Square) -> Point {
  x = @lines[1].find("abcdefghijkl".char_list()[square.column]) else panic("no such column")
  number = "12345678".char_list()[square.row]
  y = @lines.find_where(line => line[5..8].has(number)) else panic("no such row")
  Point { x, y }
}

fn Point.moved(self, east: Int, south: Int) -> Point { Point { x: @x + east, y: @y + south } }

// Returns the first point in this direction that has one of the characters.
fn Picture.walk(self, from: Point, east: Int, south: Int, until: Str) -> Point {
  var point = from
  while not until.char_list().has(@at(point)) { point = point.moved(east, south) }
  point
}

fn Picture.text_in(self, top_left: Point, bottom_right: Point) -> Text {
  @lines[top_left.y..bottom_right.y + 1]
    .flat_map(line => line[top_left.x..bottom_right.x + 1].map(char => "{char}"))
    .join("")
}

// Follows a straight kick to the boundary, and reads the label between the posts on either side.
fn Picture.label_ahead(self, kick: Ball) -> Text {
  (east, south) = (kick.heading.east, kick.heading.south)
  hit = @walk(@find(kick.square), east, south, until: "═║")
  first = @walk(hit, -south.abs(), -east.abs(), until: "o")
  last = @walk(hit, south.abs(), east.abs(), until: "o")
  label = match kick.heading {
    :n => @text_in(Point { ..first, y: 0 }, Point { ..last, y: 0 })
    :s => @text_in(first.moved(0, 1), last.moved(0, 1))
    :w => @text_in(Point { ..first, x: 0 }, last.moved(-4, 0))
    else => @text_in(first.moved(1, 0), Point { ..last, x: 79 })
  }

  label.trim()
}

test "the label that a ball rolls toward is the name to type for the edge that it meets" {
  level = each(Level.all)
  playground = Playground { ..yard(), level, goal: Square { column: -1, row: -1 }, children: [] }
  picture = Picture.of(draw(Playground { ..yard(), level }, []))
  for square in level.squares() {
    for heading in [Heading.n, :e, :s, :w] {
      kick = Ball { square, heading }
      ending = playground.shoot(Joins.empty(level), kick).ending
      :unjoined(edge) = ending else panic("nothing else is in the way")
      expect command.parse(level, "unjoin {picture.label_ahead(kick)}") == :unjoin(edge)
    }
  }
}

test "the map has everything on its own square, and nothing else" (level: Level, number: u64) {
  playground = Field.deal(level, number).playground
  picture = Picture.of(draw(playground, []))
  for square in level.squares() {
    expected = if square == playground.goal {
      "[G]"
    } else if playground.spots.has(square) {
      "( )"
    } else if playground.children.first_where(child => child.square == square) is some(child) {
      names.child(child)
    } else {
      " · "
    }

    at = picture.find(square)
    expect picture.text_in(at.moved(-1, 0), at.moved(1, 0)) == expected
  }
}

// What's drawn for a move toward each of the eight neighbors of the middle.
const arrows: List<Text> = ["↖↑↗", "← →", "↙↓↘"]
const strokes: List<Text> = [`\│/`, "─ ─", `/│\`]

fn glyph(compass: [Text], heading: Heading) -> Text {
  "{compass[1 + heading.south].char_list()[1 + heading.east]}"
}

fn Picture.put(edit self, from: Point, text: Str) {
  for at, char in text.char_list() { @lines[from.y][from.x + at] = char }
}

// A slow model of a drawn path. It adds to the empty map, which the tests above check, and tells a
// wrap from a step by where the path goes next.
fn Picture.with_path(self, playground: Playground, path: [Ball]) -> Picture {
  var picture = self, on_squares = Map<Point, Set<Text>>(), between = Map<Point, Set<Text>>()
  var on_edges = Map<Point, Set<Text>>(), wraps = 0
  for at, ball in path {
    here = @find(ball.square)
    on_squares.get_or_insert(here, Set()).add(glyph(arrows, ball.heading))
    next = path.get(at + 1) else break
    there = @find(next.square)
    ahead = here.moved(2 * ball.heading.east, ball.heading.south)
    behind = there.moved(-2 * next.heading.east, -next.heading.south)
    if @at(ahead) == 'o' { continue }
    if ahead == behind {
      between.get_or_insert(ahead, Set()).add(glyph(strokes, ball.heading))
    } else {
      wraps += 1
      for end in [ahead, behind] { on_edges.get_or_insert(end, Set()).add("{wraps}") }
    }
  }

  for at, marks in on_squares {
    if @at(at) == '·' {
      picture.put(at, if marks.size > 1 { "+" } else { marks.keys()[0] })
    }
  }

  // A spot keeps the ball's first heading there, so that the kick itself can always be seen.
  for ball in reverse path {
    if playground.spots.has(ball.square) {
      picture.put(@find(ball.square), glyph(arrows, ball.heading))
    }
  }

  for at, marks in between {
    picture.put(at, if marks.size > 1 { "X" } else { marks.keys()[0] })
    for side in [at.moved(-1, 0), at.moved(1, 0)] {
      if marks.has("─") and @at(side) == ' ' { picture.put(side, "─") }
    }
  }

  // A number starts on the right boundary, and ends on the others.
  for at, marks in on_edges {
    text = if marks.size > 1 { "*" } else { marks.keys()[0] }
    is_right = @at(at) == '║' and at.x > @find(Square { column: 0, row: 0 }).x
    picture.put(if is_right { at } else { at.moved(1 - text.size, 0) }, text)
  }

  picture
}

test "every kick's whole path is drawn, and nothing else changes" {
  set_time_limit(120s)
  level = each(Level.all)
  field = Field.deal(level, each(1, 2))

  // With no defenders, a path only ends at the goal or after a lap, so some are long.
  children = field.playground.children.filter(child => not child.is_defender)
  playground = Playground { ..field.playground, children }
  map = Picture.of(draw(playground, []))
  var most_wraps = 0
  for square in level.squares() {
    for heading in Heading.all {
      shot = playground.shoot(field.secrets().joins, Ball { square, heading })
      most_wraps = max(most_wraps, shot.wraps(level))
      expect Picture.of(draw(playground, shot.path)) == map.with_path(playground, shot.path)
    }
  }

  expect level != :large or most_wraps >= 10  // Some numbers had two digits.
}
