// Tests `join` and `unjoin`.
import ../game { sample_game, say }

test "a new join replaces the ones that it clashes with" {
  var game = sample_game()
  _ = say(edit game, "join red blue")
  expect say(edit game, "join teal gold mirrored")
    == "Your joins: red and blue, plain; gold and teal, mirrored."
  expect say(edit game, "join blue gold") == "Your joins: blue and gold, plain."
  expect say(edit game, "map").ends_with("Your joins: blue and gold, plain.")
  expect say(edit game, "unjoin gold") == "You have no joins noted."
}

test "taking a join back, by either of its edges, keeps the other notes" {
  var game = sample_game()
  _ = say(edit game, "join red blue")
  both = say(edit game, "join gold teal mirrored")
  expect say(edit game, "unjoin pink") == both
  expect say(edit game, "unjoin {each("red", "blue")}") == "Your joins: gold and teal, mirrored."
}
