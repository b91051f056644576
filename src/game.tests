import ./grid { Edge, Heading, Level, Square, ball }
import ./joins { Link, Twist }
import ./play/models { listed_wraps }
import ./samples { klein_bottle, yard }

// A new game on the field of samples.tests.
pub fn sample_game() -> Game {
  Game.new(Field.of(yard(), klein_bottle(), ball(0, 1, :w)) else panic("that shot scores"))
}

// What the player reads after typing this line.
pub fn say(edit game: Game, line: Str) -> Text {
  game.answer(command.parse(game.field.playground.level, line)) catch mistyped { mistyped.advice }
}

pub fn field_of(game: Game) -> read Field { game.field }

pub fn reports_of(game: Game) -> [Report] { game.reports }

pub fn notes_of(game: Game) -> Joins { game.notes }

pub fn with_another_hint(game: Game) -> Game { Game { ..game, hints: game.hints + 1 } }

test "a practice kick tells only the children and the stop, and the map remembers it" {
  var game = sample_game()
  expect say(edit game, "kick f2 e") == "Kick 1, f2 e: passes Ben, KIM, and stops at g3."
  expect say(edit game, "kick a1 e") == "Kick 2, a1 e: passes nobody, and stops at b4."
  expect say(edit game, "map").lines().last_items(2) == [
    "Kick 1, f2 e: passes Ben, KIM, and stops at g3.",
    "Kick 2, a1 e: passes nobody, and stops at b4.",
  ]
}

test "a new join replaces the ones that it clashes with" {
  var game = sample_game()
  _ = say(edit game, "join red blue")
  expect say(edit game, "join teal gold mirrored")
    == "Your joins: red and blue, plain; gold and teal, mirrored."
  expect say(edit game, "join blue gold") == "Your joins: blue and gold, plain."
  expect say(edit game, "map").ends_with("Your joins: blue and gold, plain.")
  expect say(edit game, "unjoin gold") == "You have no joins noted."
}

test "taking a join back, by either of its edges, keeps the other notes" {
  var game = sample_game()
  _ = say(edit game, "join red blue")
  both = say(edit game, "join gold teal mirrored")
  expect say(edit game, "unjoin pink") == both
  expect say(edit game, "unjoin {each("red", "blue")}") == "Your joins: gold and teal, mirrored."
}

test "a plan follows the player's joins, right or wrong" {
  var game = sample_game()
  expect say(edit game, "plan a2 w").ends_with("it reaches teal, which you haven't joined yet.")
  _ = say(edit game, "join teal green")
  expect say(edit game, "plan a2 w").ends_with("Going by your joins, TOM stops it at e2.")
  _ = say(edit game, "join teal green mirrored")
  expect say(edit game, "plan a2 w").ends_with("Going by your joins, it rolls into the goal.")
  expect not game.is_over
}

test "a plan says when the ball hits a post" {
  var game = sample_game()
  expect say(edit game, "plan a1 se").ends_with("""
    The ball hits a post, and bounces straight back.
    Going by your joins, it comes all the way back to you.
    """)
}

test "the help gives every command, and explains the marks in a drawing" {
  var game = sample_game()
  expect say(edit game, "help") == """
    Each colored edge is secretly joined to one other, so the ball never goes out.
    Through a plain join, a ball that leaves near the post on its left comes back in
    near the post on its left. A mirrored join swaps left and right. A ball that
    hits a post bounces straight back. Work out the joins, then score with one shot.

      kick c3 ne      Practice from any square: n, ne, e, se, s, sw, w or nw. The
                      ball rolls 9 squares, and nobody stops it. You hear who it
                      passes and where it stops.
      follow 2        Kick the ball on from where practice kick 2 stopped, once
                      your kicks show which way it was rolling.
      join red blue   Note a join that you believe in. Add "mirrored" for a twist.
      unjoin red      Take one back.
      replay 2        Roll practice kick 2 again, going by your own joins.
      check           See which of your practice kicks your joins explain.
      plan c3 ne      Draw a shot from any square, going by your own joins. A kick
                      can be retraced backward, so try planning from the goal.
      shoot c3 ne     Take your one shot, from a ( ) spot. The ball rolls until it
                      scores, meets a defender or has gone all the way around.
      hint            Ask the coach, who knows only what your kicks have shown.
      map             See the playground and all that you've learned.
      help, quit      Read this again, or give up and see the answer.

    In a drawing, matching numbers mark where the ball left and came back. Where
    a path meets itself you'll see + or X, or * on an edge.
    """
}

test "a report keeps the children's order, and repeats" {
  var game = sample_game()
  expect say(edit game, "kick h2 w") == "Kick 1, h2 w: passes Ben, TOM, Ann, and stops at g3."
  expect say(edit game, "kick f2 w") == "Kick 2, f2 w: passes TOM, Ann, and stops at e3."
  expect say(edit game, "kick b2 n") == "Kick 3, b2 n: passes Ann, Ann, and stops at b1."
}

test "with every join noted, a plan draws and lists what the shot then does" {
  var game = Game.new(Field.deal(each(Level.all), 2))
  secrets = field_of(game).secrets()
  for (edge, link) in secrets.joins.pairs() { _ = game.play(:join(edge, link)) }
  plan = game.play(:plan(secrets.solution))
  drawn = plan.strip_suffix("Going by your joins, it rolls into the goal.") else panic("{plan}")
  ending = game.play(:shoot(secrets.solution))
  expect ending.starts_with("{drawn}\nGOAL!") and listed_wraps(plan).size >= 2
  expect ending.count("(you had it)") == secrets.joins.pairs().size
}
