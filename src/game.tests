import ./grid { Edge, Heading, Level, Square, ball }
import ./joins { Link, Twist }
import ./play/models { child_on, expected_roll, expected_wraps, listed_wraps }
import ./samples { AnyKicks, klein_bottle, yard }

// A new game on the field of samples.tests.
pub fn sample_game() -> Game {
  Game.new(Field.of(yard(), klein_bottle(), ball(0, 1, :w)) else panic("that shot scores"))
}

// What the player reads after typing this line.
pub fn say(edit game: Game, line: Str) -> Text {
  game.answer(command.parse(game.field.playground.level, line)) catch mistyped { mistyped.advice }
}

pub fn field_of(game: Game) -> read Field { game.field }

pub fn reports_of(game: Game) -> [Report] { game.reports }

pub fn notes_of(game: Game) -> Joins { game.notes }

pub fn with_another_hint(game: Game) -> Game { Game { ..game, hints: game.hints + 1 } }

test "a practice kick tells only the children and the stop, and the map remembers it" {
  var game = sample_game()
  expect say(edit game, "kick f2 e") == "Kick 1, f2 e: passes Ben, KIM, and stops at g3."
  expect say(edit game, "kick a1 e") == "Kick 2, a1 e: passes nobody, and stops at b4."
  expect say(edit game, "map").lines().last_items(2) == [
    "Kick 1, f2 e: passes Ben, KIM, and stops at g3.",
    "Kick 2, a1 e: passes nobody, and stops at b4.",
  ]
}

test "a goal ends the game with the path and the joins" {
  var game = sample_game()
  _ = say(edit game, "join pink red")
  _ = say(edit game, "join blue gold mirrored")
  text = say(edit game, "shoot a2 w")
  expect game.is_over and text.contains("[G]──←───←───← 1")
  expect text.ends_with("""
      1  out by teal from a2, in by green at h3 w (mirrored)

    GOAL! The ball wraps around the world 1 time, and rolls in.

    The joins were:
      red and pink, plain        (you had it)
      blue and gold, plain       (you had the wrong twist)
      green and teal, mirrored   (not noted)

    You used 0 practice kicks and 0 hints. The coach needs 1 kick here.
    """)
}

test "a miss or giving up ends the game too, and names a scoring shot" {
  (line, verdict) = each(
    ("shoot a2 e", "No goal: TOM stops the ball at e2. A scoring shot was a2 w."),
    ("shoot b4 e", "No goal: the ball comes all the way back to you. A scoring shot was a2 w."),
    ("quit", "This shot would have scored: a2 w."),
  )
  var game = sample_game()
  text = say(edit game, line)
  expect game.is_over and text.contains(verdict) and text.contains("green and teal, mirrored")
}

test "the ending lists the edges that each kick really went through, before any tally" {
  (line, tally) = each(
    ("quit", ""),
    ("shoot a2 w", "\n\nYou used 3 practice kicks and 0 hints. The coach needs 1 kick here."),
  )
  var game = sample_game()
  for move in ["kick a1 se", "kick h2 e", "kick b2 n", "join red green"] {
    _ = say(edit game, move)
  }

  expect say(edit game, line).ends_with("""
      green and teal, mirrored   (you had another pairing)

    Your practice kicks went through:
      Kick 1, a1 se: no edge
      Kick 2, h2 e: green to teal, green to teal
      Kick 3, b2 n: red to pink, red to pink{tally}
    """)
}

test "with no kicks, giving up ends with the joins" {
  var game = sample_game()
  expect say(edit game, "quit").ends_with("  green and teal, mirrored   (not noted)")
}

test "a shot from the wrong square isn't used up" {
  var game = sample_game()
  expect say(edit game, "shoot f3 w") == "Take your shot from one of the ( ) spots: a2, b4."
  expect game == sample_game()
}

test "a new join replaces the ones that it clashes with" {
  var game = sample_game()
  _ = say(edit game, "join red blue")
  expect say(edit game, "join teal gold mirrored")
    == "Your joins: red and blue, plain; gold and teal, mirrored."
  expect say(edit game, "join blue gold") == "Your joins: blue and gold, plain."
  expect say(edit game, "map").ends_with("Your joins: blue and gold, plain.")
  expect say(edit game, "unjoin gold") == "You have no joins noted."
}

test "taking a join back, by either of its edges, keeps the other notes" {
  var game = sample_game()
  _ = say(edit game, "join red blue")
  both = say(edit game, "join gold teal mirrored")
  expect say(edit game, "unjoin pink") == both
  expect say(edit game, "unjoin {each("red", "blue")}") == "Your joins: gold and teal, mirrored."
}

test "a plan follows the player's joins, right or wrong" {
  var game = sample_game()
  expect say(edit game, "plan a2 w").ends_with("it reaches teal, which you haven't joined yet.")
  _ = say(edit game, "join teal green")
  expect say(edit game, "plan a2 w").ends_with("Going by your joins, TOM stops it at e2.")
  _ = say(edit game, "join teal green mirrored")
  expect say(edit game, "plan a2 w").ends_with("Going by your joins, it rolls into the goal.")
  expect not game.is_over
}

test "a wrong pairing is marked on both of the joins that it touches" {
  var game = sample_game()
  _ = say(edit game, "join pink gold")
  expect say(edit game, "quit").count("(you had another pairing)") == 2
}

test "a plan says when the ball hits a post" {
  var game = sample_game()
  expect say(edit game, "plan a1 se").ends_with("""
    The ball hits a post, and bounces straight back.
    Going by your joins, it comes all the way back to you.
    """)
}

test "the help gives every command, and explains the marks in a drawing" {
  var game = sample_game()
  expect say(edit game, "help") == """
    Each colored edge is secretly joined to one other, so the ball never goes out.
    Through a plain join, a ball that leaves near the post on its left comes back in
    near the post on its left. A mirrored join swaps left and right. A ball that
    hits a post bounces straight back. Work out the joins, then score with one shot.

      kick c3 ne      Practice from any square: n, ne, e, se, s, sw, w or nw. The
                      ball rolls 9 squares, and nobody stops it. You hear who it
                      passes and where it stops.
      follow 2        Kick the ball on from where practice kick 2 stopped, once
                      your kicks show which way it was rolling.
      join red blue   Note a join that you believe in. Add "mirrored" for a twist.
      unjoin red      Take one back.
      replay 2        Roll practice kick 2 again, going by your own joins.
      check           See which of your practice kicks your joins explain.
      plan c3 ne      Draw a shot from any square, going by your own joins. A kick
                      can be retraced backward, so try planning from the goal.
      shoot c3 ne     Take your one shot, from a ( ) spot. The ball rolls until it
                      scores, meets a defender or has gone all the way around.
      hint            Ask the coach, who knows only what your kicks have shown.
      map             See the playground and all that you've learned.
      help, quit      Read this again, or give up and see the answer.

    In a drawing, matching numbers mark where the ball left and came back. Where
    a path meets itself you'll see + or X, or * on an edge.
    """
}

test "a report keeps the children's order, and repeats" {
  var game = sample_game()
  expect say(edit game, "kick h2 w") == "Kick 1, h2 w: passes Ben, TOM, Ann, and stops at g3."
  expect say(edit game, "kick f2 w") == "Kick 2, f2 w: passes TOM, Ann, and stops at e3."
  expect say(edit game, "kick b2 n") == "Kick 3, b2 n: passes Ann, Ann, and stops at b1."
}

// Reads the joins back from the end of a game, where a line is like "  red and pink, plain  (…)".
fn revealed_joins(level: Level, ending: Str) -> Joins {
  (_, some(rest)) = ending.cut_text("The joins were:\n") else panic("the game is over")
  lines = rest.cut_text("\n\n").0.lines()
  expect lines.size == level.edge_count() / 2

  var joins = Joins.empty(level)
  for line in lines {
    words = line.cut('(').0.replace(" and ", " ").replace(",", "")
    :join(edge, link) = command.parse(level, "join {words}") else panic("that's a join")
    joins.join(edge, link)
  }

  joins
}

// A model of the words for a practice kick, which takes one step at a time.
fn expected_report(playground: Playground, joins: Joins, kick: Ball) -> Text {
  var ball = kick, passed = List<Text>()
  for _ in 0..expected_roll(joins.level) {
    ball = joins.step(ball) else panic("every join was revealed")
    if child_on(playground, ball) is some(name) { passed.push(name) }
  }

  if passed.is_empty() { passed.push("nobody") }
  "{names.kick(kick)}: passes {passed.join(", ")}, and stops at {names.square(ball.square)}."
}

// A model of a practice kick's line in the ending. It finds both edges from where the ball is.
fn expected_route(joins: Joins, kick: Ball) -> Text {
  var ball = kick, wraps = List<Text>()
  for _ in 0..expected_roll(joins.level) {
    ahead = joins.level.ahead(ball)
    ball = joins.step(ball) else panic("every join was revealed")
    if ahead is :edge(exit) and joins.level.ahead(ball.reversed()) is :edge(entry) {
      wraps.push("{names.edge(exit.edge)} to {names.edge(entry.edge)}")
    }
  }

  if wraps.is_empty() { wraps.push("no edge") }
  "{names.kick(kick)}: {wraps.join(", ")}"
}

fn listed_routes(text: Str) -> List<Text> {
  text.lines().filter(line => line.starts_with("  Kick ")).map(line => "{line}")
}

// `guess` is which shot to take, or none for the one that scores.
test "all that a game printed is true of the joins that it reveals" (
  level: Level,
  number: u64,
  kicks: AnyKicks,
  guess: u8?,
) {
  set_time_limit(120s)
  var game = Game.new(Field.deal(level, number))
  playground = field_of(game).playground
  practice = kicks.map(kick => kick.on(level))
  var reports = List<Text>()
  for kick in practice { reports.push(say(edit game, "kick {names.kick(kick)}")) }

  expect say(edit game, "map").lines().filter(line => line.starts_with("Kick ")).join("\n")
    == reports.join("\n")

  var quitter = copy game
  given_up = say(edit quitter, "quit")
  joins = revealed_joins(level, given_up)
  var routes = List<Text>()
  for at, kick in practice {
    expect reports[at] == "Kick {at + 1}, {expected_report(playground, joins, kick)}"
    routes.push("  Kick {at + 1}, {expected_route(joins, kick)}")
  }

  expect listed_routes(given_up) == routes

  answer = playground.shots().first_where(kick => {
    given_up.contains("This shot would have scored: {names.kick(kick)}.")
  }) else panic("giving up names a shot")

  scoring = playground.shoot(joins, answer)
  expect scoring.ending == :goal and given_up.starts_with(drawing.draw(playground, scoring.path))

  kick = if guess is some(at) { playground.shots()[at % 32] } else { answer }
  shot = playground.shoot(joins, kick)
  wraps = expected_wraps(joins, shot.path)
  ending = say(edit game, "shoot {names.kick(kick)}")
  expect revealed_joins(level, ending) == joins and listed_routes(ending) == routes
  expect ending.starts_with(drawing.draw(playground, shot.path)) and listed_wraps(ending) == wraps
  expect ending.contains("GOAL! The ball wraps around the world {wraps.size} times")
    == (shot.ending is :goal)
  expect ending.contains("A scoring shot was {names.kick(answer)}.") == (shot.ending is not :goal)
}

test "with every join noted, a plan draws and lists what the shot then does" {
  var game = Game.new(Field.deal(each(Level.all), 2))
  secrets = field_of(game).secrets()
  for (edge, link) in secrets.joins.pairs() { _ = game.play(:join(edge, link)) }
  plan = game.play(:plan(secrets.solution))
  drawn = plan.strip_suffix("Going by your joins, it rolls into the goal.") else panic("{plan}")
  ending = game.play(:shoot(secrets.solution))
  expect ending.starts_with("{drawn}\nGOAL!") and listed_wraps(plan).size >= 2
  expect ending.count("(you had it)") == secrets.joins.pairs().size
}
