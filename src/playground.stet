// All that the player can see, and what a kick would do there under a given set of joins.
import ./grid { Ball, Edge, Heading, Level, Square }
import ./joins { Joins, paths_never_merge, stays_stuck }

// Each name has three letters, so that it fits in a square of the drawing.
pub type Name =
  | ann
  | ben
  | cal
  | dot
  | eve
  | fay
  | gus
  | hal
  | ivy
  | jon
  | kim
  | leo
  | max
  | ned
  | oli
  | pip
  | raj
  | sue
  | tom
  | uma

pub data Child { name: Name, square: Square, is_defender: Bool }

// The shot has to be taken from one of the `spots`.
pub data Playground { level: Level, goal: Square, spots: List<Square>, children: List<Child> }

pub fn Playground.child_at(self, square: Square) -> Child? {
  claim (result is not none) == any child in @children { child.square == square }
  claim if result is some(child) { child.square == square and @children.has(child) }

  @children.first_where(child => child.square == square)
}

// All that a practice kick tells the player.
pub data Report { kick: Ball, passed: List<Child>, stop: Square }

// The N of "Kick N". It counts from 1, so that kick's report is `reports[number - 1]`.
pub type KickNumber = Int

// Returns none if the ball meets an edge that isn't joined.
pub fn Playground.practice(self, joins: Joins, kick: Ball) -> Report? {
  require joins.level.has(kick.square)

  claim if joins.is_complete() { result is not none }
  claim (result is none) == (joins.after(kick, joins.level.roll) is none)
  claim if result is some(report) {
    report.kick == kick
      and report.passed == @passed_within(joins, kick, joins.level.roll)
      and joins.after(kick, joins.level.roll) is some(end)
      and report.stop == end.square
  }

  var ball = kick, passed = List<Child>()
  for steps in 0..joins.level.roll {
    invariant joins.after(kick, steps) == ball and passed == @passed_within(joins, kick, steps)

    proof stays_stuck(joins, kick, steps + 1, joins.level.roll)
    ball = try joins.step(ball)
    if @child_at(ball.square) is some(child) { passed.push(child) }
  }

  Report { kick, passed, stop: ball.square }
}

// The children on the squares that the ball reaches in its first steps, in order.
pub spec fn Playground.passed_within(self, joins: Joins, kick: Ball, steps: Int) -> [Child] {
  if steps <= 0 { return [] }
  earlier = @passed_within(joins, kick, steps - 1)
  ball = joins.after(kick, steps) else return earlier
  if @child_at(ball.square) is some(child) { earlier + [child] } else { earlier }
}

// With `lap`, the ball is back where it began, on the same heading, and would circle forever.
pub type Ending = goal | blocked(Child) | lap | unjoined(Edge)

// `path` has the ball as it was kicked, and then after each step.
pub data Shot { path: List<Ball>, ending: Ending }

// Rolls the ball until something stops it. Since every step can be retraced, no two paths merge, so
// a ball that nothing stops comes back to its start.
pub fn Playground.shoot(self, joins: Joins, kick: Ball) -> Shot {
  require joins.level.has(kick.square)

  // The path is the ball's real one, with nothing left out, and it goes through no defender.
  claim result.path.size > 0 and result.path[0] == kick
  claim every steps, ball in result.path { joins.after(kick, steps) == ball }
  claim every steps in 1..result.path.size - 1 { @is_open(result.path[steps].square) }
  claim (result.ending is :goal)
    == (result.path.size > 1 and result.path[result.path.size - 1].square == @goal)

  // A shot only misses for the reason that's given.
  claim if result.path.last() is some(end) {
    match result.ending {
      :goal => true
      :blocked(child) => result.path.size > 1
        and @children.has(child)
        and child.is_defender
        and child.square == end.square
      :lap => result.path.size > 1 and end == kick
      :unjoined(edge) =>
        joins.level.ahead(end) is :edge(exit) and exit.edge == edge and joins.links[edge] is none
    }
  }

  // It never rolls on past a lap, or forever.
  claim every steps in 1..result.path.size - 1 { result.path[steps] != kick }
  claim terminates
  claim never panics

  var path: List<Ball> = [kick], ball = kick
  loop {
    invariant path.size > 0 and path[path.size - 1] == ball
    invariant every steps in 1..path.size { @is_open(path[steps].square) }

    // The path so far is the real one, which is why it can't go on forever.
    invariant every steps, earlier in path { joins.after(kick, steps) == earlier }
    decreases max_balls - path.size

    ball = joins.step(ball) else {
      :edge(exit) = joins.level.ahead(ball) else panic("only an edge can be unjoined")
      return Shot { path, ending: :unjoined(exit.edge) }
    }

    path.push(ball)
    if ball.square == @goal { return Shot { path, ending: :goal } }
    if @children.first_where(child => child.is_defender and child.square == ball.square)
        is some(child) {
      return Shot { path, ending: :blocked(child) }
    }

    if ball == kick { return Shot { path, ending: :lap } }
    proof open_path_is_short(joins, kick, path)
  }
}

// How many squares and headings a ball can have on the largest playground.
const max_balls = 12 * 8 * 8

spec fn ball_number(ball: Ball) -> Int {
  (ball.square.column * 8 + ball.square.row) * 8 + Int(ball.heading)
}

// A path that hasn't come back to its start has no ball twice, and there are only so many.
proof fn open_path_is_short(joins: Joins, kick: Ball, path: [Ball]) {
  require every steps, ball in path { joins.after(kick, steps) == ball }
  require every steps in 1..path.size { path[steps] != kick }

  claim path.size <= max_balls

  prove every later in 0..path.size {
    every earlier in 0..later { ball_number(path[earlier]) != ball_number(path[later]) }
  } by {
    paths_never_merge(joins, kick, earlier, later)
  }

  pigeonhole_in_range(path, ball => ball_number(ball), 0, max_balls)
}

spec fn Playground.is_open(self, square: Square) -> Bool {
  square != @goal and every child in @children { not child.is_defender or child.square != square }
}

// Counts the edges that the ball went through.
pub fn Shot.wraps(self, level: Level) -> Int {
  @path[..@path.size - 1].count(ball => level.ahead(ball) is :edge(_))
}

// Every shot that the player is allowed to take.
pub fn Playground.shots(self) -> List<Ball> {
  claim every kick in result { @spots.has(kick.square) }
  claim every kick: Ball {
    if @spots.has(kick.square) { result.has(kick) }
  }

  @spots.flat_map(square => Heading.all.map(heading => Ball { square, heading }))
}
