import ./grid { Heading, Level, ball }
import ./joins { Link }
import ./samples { klein_bottle, yard }

fn sample_game() -> Game {
  Game.new(Field.of(yard(), klein_bottle(), ball(0, 1, :w)) else panic("that shot scores"))
}

fn Game.say(edit self, line: Str) -> Text {
  @play(command.parse(@field.playground.level, line)) catch mistake { mistake.advice }
}

// Returns the command that the coach suggests.
fn Game.ask_coach(edit self) -> Text {
  hint = @say("hint")
  (_, some(advice)) = hint.cut_text("Try: ") else panic("a hint ends with a command")
  advice
}

test "a practice kick tells only the children and the stop, and the map remembers it" {
  var game = sample_game()
  expect game.say("kick f2 e") == "Kick 1, f2 e: passes Ben, KIM, and stops at g3."
  expect game.say("kick a1 e") == "Kick 2, a1 e: passes nobody, and stops at b4."
  expect game.say("map").lines().last_items(2) == [
    "Kick 1, f2 e: passes Ben, KIM, and stops at g3.",
    "Kick 2, a1 e: passes nobody, and stops at b4.",
  ]
}

test "a goal ends the game with the path and the joins" {
  var game = sample_game()
  _ = game.say("join pink red")
  _ = game.say("join blue gold mirrored")
  text = game.say("shoot a2 w")
  expect game.is_over and text.contains("[G]──←───←───← 1")
  expect text.ends_with("""
      1  out by teal from a2, in by green at h3 w (mirrored)

    GOAL! The ball wraps around the world 1 time, and rolls in.

    The joins were:
      red and pink, plain        (you had it)
      blue and gold, plain       (you had the wrong twist)
      green and teal, mirrored   (not noted)

    You used 0 practice kicks and 0 hints. The coach needs 1 kick here.
    """)
}

test "a miss or giving up ends the game too, and names a scoring shot" {
  (line, verdict) = each(
    ("shoot a2 e", "No goal: TOM stops the ball at e2. A scoring shot was a2 w."),
    ("shoot b4 e", "No goal: the ball comes all the way back to you. A scoring shot was a2 w."),
    ("quit", "This shot would have scored: a2 w."),
  )
  var game = sample_game()
  text = game.say(line)
  expect game.is_over and text.contains(verdict) and text.contains("green and teal, mirrored")
}

test "a shot from the wrong square isn't used up" {
  var game = sample_game()
  expect game.say("shoot f3 w") == "Take your shot from one of the ( ) spots: a2, b4."
  expect game == sample_game()
}

test "a new join replaces the ones that it clashes with" {
  var game = sample_game()
  _ = game.say("join red blue")
  expect game.say("join teal gold mirrored")
    == "Your joins: red and blue, plain; gold and teal, mirrored."
  expect game.say("join blue gold") == "Your joins: blue and gold, plain."
  expect game.say("map").ends_with("Your joins: blue and gold, plain.")
  expect game.say("unjoin gold") == "You have no joins noted."
}

test "a plan follows the player's joins, right or wrong" {
  var game = sample_game()
  expect game.say("plan a2 w").ends_with("it reaches teal, which you haven't joined yet.")
  _ = game.say("join teal green")
  expect game.say("plan a2 w").ends_with("Going by your joins, TOM stops it at e2.")
  _ = game.say("join teal green mirrored")
  expect game.say("plan a2 w").ends_with("Going by your joins, it rolls into the goal.")
  expect not game.is_over
}

test "a wrong pairing is marked on both of the joins that it touches" {
  var game = sample_game()
  _ = game.say("join pink gold")
  expect game.say("quit").count("(you had another pairing)") == 2
}

test "the coach corrects a note, gives a join, and then the shot" {
  var game = sample_game()
  _ = game.say("join green teal")
  expect game.say("hint").starts_with("Coach: No shot is sure to score yet. Try: kick ")

  _ = game.say("kick f2 e")
  expect game.say("hint") == "Coach: Your kicks rule out green and teal, plain. Try: unjoin green"
  _ = game.say("unjoin green")
  expect game.say("hint")
    == "Coach: Your kicks leave green only one choice. Try: join green teal mirrored"
  _ = game.say("join green teal mirrored")
  expect game.say("hint") == "Coach: You've heard enough to be sure of a goal. Try: shoot a2 w"
}

test "doing what the coach says always scores, whatever came before" (
  level: Level,
  number: u64,
  first_kick: (u8, Heading)?,
  guess: (u8, u8),
) {
  set_time_limit(120s)
  var game = Game.new(Field.deal(level, number)), text = ""
  if first_kick is some((at, heading)) {
    squares = level.squares()
    _ = game.play(:kick(Ball { square: squares[at % squares.size], heading }))
  }

  _ = game.say("join {names.edge(guess.0 % 6)} {names.edge(guess.1 % 6)}")

  // There can be one note to take back, a kick and a note for each join, and the shot.
  for _ in 0..level.edge_count() + 2 {
    advice = game.ask_coach()
    text = game.say(advice)
    if game.is_over { break }
  }

  expect text.contains("GOAL!")
}

test "a plan says when the ball hits a post" {
  var game = sample_game()
  expect game.say("plan a1 se").ends_with("""
    The ball hits a post, and bounces straight back.
    Going by your joins, it comes all the way back to you.
    """)
}

test "a player who follows the coach from the start takes as many kicks as the coach" {
  var game = Game.new(Field.deal(each(Level.all), 1)), text = "", kicks = 0, hints = 0
  while not game.is_over {
    advice = game.ask_coach()
    hints += 1
    if advice.starts_with("kick") { kicks += 1 }
    text = game.say(advice)
  }

  expect text.ends_with(narration.tally(kicks, hints, kicks))
}

test "the help and the legend fit in 80 columns" {
  text = "{narration.help(:large)}\n{narration.legend}"
  expect text.lines().all(line => line.char_count() <= 80)
}

// This is one case of what secrecy.stet proves, and shows that its conditions can be met.
test "two fields whose joins differ answer alike, until a kick tells them apart" {
  var joins = klein_bottle()
  joins.join(0, Link { partner: 3, twist: :mirrored })
  joins.join(1, Link { partner: 4, twist: :plain })
  var game = sample_game()
  var other = Game.new(Field.of(yard(), joins, ball(0, 1, :w)) else panic("that shot scores"))

  // A kick along a row only crosses the sides, which are joined alike in both.
  for row in [1, 2, 3, 4, 1, 2, 3, 4, 1, 2] {
    for line in [
      "kick c{row} e",
      "hint",
      "join red pink",
      "plan b4 n",
      "map",
      "shoot c3 n",
      "hint",
    ] {
      expect game.say(line) == other.say(line)
    }
  }

  expect game.say("kick a1 n") != other.say("kick a1 n")
}
