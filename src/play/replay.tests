// Tests `replay` and `check`, by examples and then against a model.
import ../drawing
import ../field { Field }
import ../game { Game, field_of, notes_of, reports_of, sample_game, say }
import ../grid { Ball, Edge, Level }
import ../joins { Joins, Twist }
import ../names
import ../samples { AnyKicks }
import ./models { child_on, expected_roll, expected_wraps, listed_wraps }

test "a replay follows the player's joins, right or wrong" {
  var game = sample_game()
  _ = say(edit game, "kick f2 e")
  expect say(edit game, "replay 1").ends_with("""
    Kick 1, f2 e: passes Ben, KIM, and stops at g3.
    By your joins: passes Ben, and reaches green with 7 squares to go.
    Kick 1 is open at green. Still to pass: KIM.
    """)
  _ = say(edit game, "join teal green")
  expect say(edit game, "replay 1").ends_with("""
      1  out by green from h2, in by teal at a2 e
    Kick 1, f2 e: passes Ben, KIM, and stops at g3.
    By your joins: passes Ben, Ann, TOM, Ben, and stops at g2.
    Kick 1 clashes. At least one of these is wrong: green and teal, plain.
    """)
  _ = say(edit game, "join teal green mirrored")
  expect say(edit game, "replay 1").ends_with("and stops at g3.\nKick 1 fits your joins.")
}

test "only a kick that was taken can be replayed" {
  var game = sample_game()
  _ = say(edit game, "kick f2 e")
  before = copy game
  rest = each("", "0", "2", "-1", "+1", "one", "1 1", "9223372036854775807", "99999999999999999999")
  expect say(edit game, "replay {rest}")
    == "Give the number of a kick that you've taken, as in: replay 1"
  expect game == before
}

test "a check gives each kick's verdict, and then the notes that no kick tests" {
  var game = sample_game()
  _ = say(edit game, "join gold blue")
  expect say(edit game, "check") == "You haven't taken a practice kick yet."

  for move in ["kick a1 se", "kick f2 e", "kick b2 n", "join teal green"] {
    _ = say(edit game, move)
  }

  expect say(edit game, "check") == """
    Kick 1 fits your joins.
    Kick 2 clashes. At least one of these is wrong: green and teal, plain.
    Kick 3 is open at red. Still to pass: Ann, Ann.
    No kick tests: blue and gold, plain.
    """
  _ = say(edit game, "unjoin blue")
  expect say(edit game, "check").ends_with("Still to pass: Ann, Ann.")
}

test "a note that a replay only goes through after its clash is neither blamed nor untested" {
  var game = sample_game()
  for move in ["kick h2 e", "join green pink", "join red gold"] { _ = say(edit game, move) }
  expect say(edit game, "check")
    == "Kick 1 clashes. At least one of these is wrong: green and pink, plain."
}

test "a replay or a check changes nothing" {
  var game = sample_game()
  for move in ["kick f2 e", "join teal green"] { _ = say(edit game, move) }
  before = copy game
  _ = say(edit game, each("replay 1", "check"))
  expect game == before
}

// `through` has both edges of every note that the ball went through.
data ModelReplay { path: List<Ball>, line: Text, verdict: Text, through: Set<Edge> }

fn or_nobody(children: [Text]) -> Text {
  if children.is_empty() { "nobody" } else { children.join(", ") }
}

// Writes the notes on these edges.
fn notes_on(notes: Joins, edges: Set<Edge>) -> Text {
  var listed = List<Text>()
  for edge in 0..10 {
    if edges.has(edge) and notes.links[edge] is some(link) and edge < link.partner {
      listed.push("{names.edge(edge)} and {names.edge(link.partner)}, {link.twist.name}")
    }
  }

  listed.join("; ")
}

// A model of a replay's words, which takes one step at a time.
fn expected_replay(game: Game, number: Int) -> ModelReplay {
  playground = field_of(game).playground
  notes = notes_of(game)
  report = reports_of(game)[number - 1]
  heard = report.passed.map(child => names.child(child))
  var ball = report.kick, path: List<Ball> = [report.kick], left = expected_roll(notes.level)
  var passed = List<Text>(), through = Set<Edge>(), blamed = Set<Edge>(), stuck_at = ""
  while left > 0 {
    if notes.level.ahead(ball) is :edge(exit) {
      link = notes.links[exit.edge] else {
        stuck_at = names.edge(exit.edge)
        break
      }

      through.extend([exit.edge, link.partner])
      if heard.starts_with(passed) { blamed.extend([exit.edge, link.partner]) }
    }

    ball = notes.step(ball) else panic("that edge has a note")
    path.push(ball)
    left -= 1
    if child_on(playground, ball) is some(name) { passed.push(name) }
  }

  finish = match left {
    0 => "stops at {names.square(ball.square)}"
    1 => "reaches {stuck_at} with 1 square to go"
    else => "reaches {stuck_at} with {left} squares to go"
  }

  verdict = if left == 0 and passed == heard and ball.square == report.stop {
    "fits your joins"
  } else if left > 0 and heard.starts_with(passed) {
    "is open at {stuck_at}. Still to pass: {or_nobody(heard[passed.size..])}"
  } else {
    "clashes. At least one of these is wrong: {notes_on(notes, blamed)}"
  }

  line = "By your joins: passes {or_nobody(passed)}, and {finish}."
  ModelReplay { path, line, verdict: "Kick {number} {verdict}.", through }
}

// What the player noted about each of a field's joins.
type Belief = right | wrong_twist | other_partner(u8) | nothing

test "replays and checks agree with a model, whatever was noted" (
  level: Level,
  number: u64,
  kicks: AnyKicks,
  beliefs: [Belief; 5],
) {
  set_time_limit(120s)
  var game = Game.new(Field.deal(level, number))
  for at, (edge, link) in field_of(game).secrets().joins.pairs() {
    (partner, twist) = match beliefs[at] {
      :right => (link.partner, link.twist)
      :wrong_twist => (link.partner, Twist.all[1 - Int(link.twist)])
      :other_partner(other) => (Int(other) % level.edge_count(), link.twist)
      :nothing => continue
    }

    _ = say(edit game, "join {names.edge(edge)} {names.edge(partner)} {twist.name}")
  }

  notes = notes_of(game)
  var verdicts = List<Text>(), untested = Set.of(List.filled_by(10, edge => Edge(edge)))
  for index, kick in kicks {
    heard = game.play(:kick(kick.on(level)))
    model = expected_replay(game, index + 1)
    text = say(edit game, "replay {index + 1}")
    expect text.starts_with(drawing.draw(field_of(game).playground, model.path))
    expect listed_wraps(text) == expected_wraps(notes, model.path)
    expect text.ends_with("\n{heard}\n{model.line}\n{model.verdict}")
    verdicts.push(model.verdict)
    untested = untested.difference(model.through)
  }

  if notes_on(notes, untested) != "" {
    verdicts.push("No kick tests: {notes_on(notes, untested)}.")
  }

  if not kicks.is_empty() { expect say(edit game, "check") == verdicts.join("\n") }
}
