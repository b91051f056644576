// Tests `kick` and `map`. ending.tests also checks their reports against the joins that are
// revealed.
import ../game { sample_game, say }

test "a practice kick tells only the children and the stop, and the map remembers it" {
  var game = sample_game()
  expect say(edit game, "kick f2 e") == "Kick 1, f2 e: passes Ben, KIM, and stops at g3."
  expect say(edit game, "kick a1 e") == "Kick 2, a1 e: passes nobody, and stops at b4."
  expect say(edit game, "map").lines().last_items(2) == [
    "Kick 1, f2 e: passes Ben, KIM, and stops at g3.",
    "Kick 2, a1 e: passes nobody, and stops at b4.",
  ]
}

test "a report keeps the children's order, and repeats" {
  var game = sample_game()
  expect say(edit game, "kick h2 w") == "Kick 1, h2 w: passes Ben, TOM, Ann, and stops at g3."
  expect say(edit game, "kick f2 w") == "Kick 2, f2 w: passes TOM, Ann, and stops at e3."
  expect say(edit game, "kick b2 n") == "Kick 3, b2 n: passes Ann, Ann, and stops at b1."
}
