// Tests `hint`, by examples and then in games of doing what the coach says.
import ../deduction
import ../field { Field }
import ../game { Game, field_of, reports_of, sample_game, say, with_another_hint }
import ../grid { Level }
import ../names
import ../narration
import ../samples { AnyKick }

test "the coach corrects a note, gives a join, and then the shot" {
  var game = sample_game()
  _ = say(edit game, "join green teal")
  expect say(edit game, "hint").starts_with("Coach: No shot is sure to score yet. Try: kick ")

  _ = say(edit game, "kick f2 e")
  expect say(edit game, "hint")
    == "Coach: Kick 1 rules out green and teal, plain. Try: unjoin green"
  _ = say(edit game, "unjoin green")
  expect say(edit game, "hint")
    == "Coach: Kick 1 leaves green only one choice. Try: join green teal mirrored"
  _ = say(edit game, "join green teal mirrored")
  expect say(edit game, "hint")
    == "Coach: You've heard enough to be sure of a goal. Try: shoot a2 w"
}

test "of two kicks that show the same thing, the coach names the older" {
  var game = sample_game()
  for move in ["kick a1 se", "kick f2 e", "kick h2 w", "kick f2 e"] { _ = say(edit game, move) }
  expect say(edit game, "hint").starts_with("Coach: Kick 2 leaves green only one choice.")
}

// Returns the command that the coach suggests.
fn ask_coach(edit game: Game) -> Text {
  hint = say(edit game, "hint")
  (_, some(advice)) =
    hint.cut('\n').0.cut_text("Try: ") else panic("a hint's first line ends with a command")
  advice
}

test "doing what the coach says always scores, whatever came before" (
  level: Level,
  number: u64,
  first_kick: AnyKick?,
  guess: (u8, u8),
) {
  set_time_limit(120s)
  var game = Game.new(Field.deal(level, number)), text = ""
  if first_kick is some(kick) { _ = game.play(:kick(kick.on(level))) }
  _ = say(edit game, "join {names.edge(guess.0 % 6)} {names.edge(guess.1 % 6)}")

  // There can be one note to take back, a kick and a note for each join, and the shot.
  for _ in 0..level.edge_count() + 2 {
    advice = ask_coach(edit game)
    text = say(edit game, advice)
    if game.is_over { break }
  }

  expect text.contains("GOAL!")
}

test "a player who follows the coach from the start takes as many kicks as the coach" {
  var game = Game.new(Field.deal(each(Level.all), 1)), text = "", kicks = 0, hints = 0
  while not game.is_over {
    advice = ask_coach(edit game)
    hints += 1
    if advice.starts_with("kick") { kicks += 1 }
    text = say(edit game, advice)
  }

  expect text.ends_with(narration.tally(kicks, hints, kicks))
}

// Expects a hint that promises this shot, agrees with its plan, and only counts as one hint.
fn expect_promise(edit game: Game, shot: Str) {
  var expected = "Coach: You've heard enough to be sure of a goal. Try: shoot {shot}"
  if not say(edit game, "plan {shot}").ends_with("Going by your joins, it rolls into the goal.") {
    expected += "\nA plan won't show that goal, but it scores with any joins that fit your kicks."
  }

  after = with_another_hint(game)
  expect say(edit game, "hint") == expected and game == after
}

// Each guess picks a set of joins that fits the kicks, and notes its join on one edge. The coach
// can't rule out such a note, though it may be wrong, or clash with another guess.
test "a promise has a warning just when its plan misses, whatever was guessed" (
  first_field: u32,
  guesses: [(u16, u8); 4],
) {
  set_time_limit(120s)

  // Most fields need no warning, so each run tries several.
  for offset, level in [Level.small, :small, :small, :small, :medium] {
    var game = Game.new(Field.deal(level, u64(Int(first_field) + offset)))
    var advice = ask_coach(edit game)
    while not advice.starts_with("shoot") {
      _ = say(edit game, advice)
      advice = ask_coach(edit game)
    }

    shot = advice.trim_prefix("shoot ")
    expect_promise(edit game, shot)
    possible = deduction.candidates(field_of(game).playground, reports_of(game))
    for (which, at) in guesses {
      pairs = possible[which % possible.size].pairs()
      (edge, link) = pairs[at % pairs.size]
      _ = game.play(:join(edge, link))
      expect_promise(edit game, shot)
    }
  }
}
