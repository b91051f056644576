// Tests `plan`. The tests of `hint` and ending_games.tests also compare plans with promises and
// shots.
import ../field { Field }
import ../game { Game, field_of, sample_game, say }
import ../grid { Level }
import ./models { listed_wraps }

test "a plan follows the player's joins, right or wrong" {
  var game = sample_game()
  expect say(edit game, "plan a2 w").ends_with("it reaches teal, which you haven't joined yet.")
  _ = say(edit game, "join teal green")
  expect say(edit game, "plan a2 w").ends_with("Going by your joins, TOM stops it at e2.")
  _ = say(edit game, "join teal green mirrored")
  expect say(edit game, "plan a2 w").ends_with("Going by your joins, it rolls into the goal.")
  expect not game.is_over
}

test "a plan says when the ball hits a post" {
  var game = sample_game()
  expect say(edit game, "plan a1 se").ends_with("""
    The ball hits a post, and bounces straight back.
    Going by your joins, it comes all the way back to you.
    """)
}

test "with every join noted, a plan draws and lists what the shot then does" {
  var game = Game.new(Field.deal(each(Level.all), 2))
  secrets = field_of(game).secrets()
  for (edge, link) in secrets.joins.pairs() { _ = game.play(:join(edge, link)) }
  plan = game.play(:plan(secrets.solution))
  drawn = plan.strip_suffix("Going by your joins, it rolls into the goal.") else panic("{plan}")
  ending = game.play(:shoot(secrets.solution))
  expect ending.starts_with("{drawn}\nGOAL!") and listed_wraps(plan).size >= 2
  expect ending.count("(you had it)") == secrets.joins.pairs().size
}
