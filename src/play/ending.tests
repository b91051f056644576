// Tests `shoot` and `quit` by examples, and then checks generated games against the joins that
// their endings reveal.
import ../command
import ../drawing
import ../field { Field }
import ../game { Game, field_of, sample_game, say }
import ../grid { Ball, Level }
import ../joins { Joins }
import ../names
import ../playground { Playground }
import ../samples { AnyKicks }
import ./models { child_on, expected_roll, expected_wraps, listed_wraps }

test "a shot from the wrong square isn't used up" {
  var game = sample_game()
  expect say(edit game, "shoot f3 w") == "Take your shot from one of the ( ) spots: a2, b4."
  expect game == sample_game()
}

test "a goal ends the game with the path and the joins" {
  var game = sample_game()
  _ = say(edit game, "join pink red")
  _ = say(edit game, "join blue gold mirrored")
  text = say(edit game, "shoot a2 w")
  expect game.is_over and text.contains("[G]──←───←───← 1")
  expect text.ends_with("""
      1  out by teal from a2, in by green at h3 w (mirrored)

    GOAL! The ball wraps around the world 1 time, and rolls in.

    The joins were:
      red and pink, plain        (you had it)
      blue and gold, plain       (you had the wrong twist)
      green and teal, mirrored   (not noted)

    You used 0 practice kicks and 0 hints. The coach needs 1 kick here.
    """)
}

test "a miss or giving up ends the game too, and names a scoring shot" {
  (line, verdict) = each(
    ("shoot a2 e", "No goal: TOM stops the ball at e2. A scoring shot was a2 w."),
    ("shoot b4 e", "No goal: the ball comes all the way back to you. A scoring shot was a2 w."),
    ("quit", "This shot would have scored: a2 w."),
  )
  var game = sample_game()
  text = say(edit game, line)
  expect game.is_over and text.contains(verdict) and text.contains("green and teal, mirrored")
}

test "a wrong pairing is marked on both of the joins that it touches" {
  var game = sample_game()
  _ = say(edit game, "join pink gold")
  expect say(edit game, "quit").count("(you had another pairing)") == 2
}

test "the ending lists the edges that each kick really went through, before any tally" {
  (line, tally) = each(
    ("quit", ""),
    ("shoot a2 w", "\n\nYou used 3 practice kicks and 0 hints. The coach needs 1 kick here."),
  )
  var game = sample_game()
  for move in ["kick a1 se", "kick h2 e", "kick b2 n", "join red green"] {
    _ = say(edit game, move)
  }

  expect say(edit game, line).ends_with("""
      green and teal, mirrored   (you had another pairing)

    Your practice kicks went through:
      Kick 1, a1 se: no edge
      Kick 2, h2 e: green to teal, green to teal
      Kick 3, b2 n: red to pink, red to pink{tally}
    """)
}

test "with no kicks, giving up ends with the joins" {
  var game = sample_game()
  expect say(edit game, "quit").ends_with("  green and teal, mirrored   (not noted)")
}

// Reads the joins back from the end of a game, where a line is like "  red and pink, plain  (…)".
fn revealed_joins(level: Level, ending: Str) -> Joins {
  (_, some(rest)) = ending.cut_text("The joins were:\n") else panic("the game is over")
  lines = rest.cut_text("\n\n").0.lines()
  expect lines.size == level.edge_count() / 2

  var joins = Joins.empty(level)
  for line in lines {
    words = line.cut('(').0.replace(" and ", " ").replace(",", "")
    :join(edge, link) = command.parse(level, "join {words}") else panic("that's a join")
    joins.join(edge, link)
  }

  joins
}

// A model of the words for a practice kick, which takes one step at a time.
fn expected_report(playground: Playground, joins: Joins, kick: Ball) -> Text {
  var ball = kick, passed = List<Text>()
  for _ in 0..expected_roll(joins.level) {
    ball = joins.step(ball) else panic("every join was revealed")
    if child_on(playground, ball) is some(name) { passed.push(name) }
  }

  if passed.is_empty() { passed.push("nobody") }
  "{names.kick(kick)}: passes {passed.join(", ")}, and stops at {names.square(ball.square)}."
}

// A model of a practice kick's line in the ending. It finds both edges from where the ball is.
fn expected_route(joins: Joins, kick: Ball) -> Text {
  var ball = kick, wraps = List<Text>()
  for _ in 0..expected_roll(joins.level) {
    ahead = joins.level.ahead(ball)
    ball = joins.step(ball) else panic("every join was revealed")
    if ahead is :edge(exit) and joins.level.ahead(ball.reversed()) is :edge(entry) {
      wraps.push("{names.edge(exit.edge)} to {names.edge(entry.edge)}")
    }
  }

  if wraps.is_empty() { wraps.push("no edge") }
  "{names.kick(kick)}: {wraps.join(", ")}"
}

fn listed_routes(text: Str) -> List<Text> {
  text.lines().filter(line => line.starts_with("  Kick ")).map(line => "{line}")
}

// `guess` is which shot to take, or none for the one that scores.
test "all that a game printed is true of the joins that it reveals" (
  level: Level,
  number: u64,
  kicks: AnyKicks,
  guess: u8?,
) {
  set_time_limit(120s)
  var game = Game.new(Field.deal(level, number))
  playground = field_of(game).playground
  practice = kicks.map(kick => kick.on(level))
  var reports = List<Text>()
  for kick in practice { reports.push(say(edit game, "kick {names.kick(kick)}")) }

  expect say(edit game, "map").lines().filter(line => line.starts_with("Kick ")).join("\n")
    == reports.join("\n")

  var quitter = copy game
  given_up = say(edit quitter, "quit")
  joins = revealed_joins(level, given_up)
  var routes = List<Text>()
  for at, kick in practice {
    expect reports[at] == "Kick {at + 1}, {expected_report(playground, joins, kick)}"
    routes.push("  Kick {at + 1}, {expected_route(joins, kick)}")
  }

  expect listed_routes(given_up) == routes

  answer = playground.shots().first_where(kick => {
    given_up.contains("This shot would have scored: {names.kick(kick)}.")
  }) else panic("giving up names a shot")

  scoring = playground.shoot(joins, answer)
  expect scoring.ending == :goal and given_up.starts_with(drawing.draw(playground, scoring.path))

  kick = if guess is some(at) { playground.shots()[at % 32] } else { answer }
  shot = playground.shoot(joins, kick)
  wraps = expected_wraps(joins, shot.path)
  ending = say(edit game, "shoot {names.kick(kick)}")
  expect revealed_joins(level, ending) == joins and listed_routes(ending) == routes
  expect ending.starts_with(drawing.draw(playground, shot.path)) and listed_wraps(ending) == wraps
  expect ending.contains("GOAL! The ball wraps around the world {wraps.size} times")
    == (shot.ending is :goal)
  expect ending.contains("A scoring shot was {names.kick(answer)}.") == (shot.ending is not :goal)
}
