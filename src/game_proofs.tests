import ./grid { ball }
import ./joins { Link }
import ./samples { klein_bottle, yard }

// This is one case of what `answers_ignore_the_secrets` proves, and shows that its conditions can
// be met.
test "two fields whose joins differ answer alike, until a kick tells them apart" {
  var joins = klein_bottle()
  joins.join(0, Link { partner: 3, twist: :mirrored })
  joins.join(1, Link { partner: 4, twist: :plain })
  var game = sample_game()
  var other = Game.new(Field.of(yard(), joins, ball(0, 1, :w)) else panic("that shot scores"))

  // A kick along a row only crosses the sides, which are joined alike in both.
  for row in [1, 2, 3, 4, 1, 2, 3, 4, 1, 2] {
    for line in [
      "kick c{row} e",
      "follow 1",
      "hint",
      "join red pink",
      "plan b4 n",
      "replay 1",
      "check",
      "map",
      "shoot c3 n",
      "hint",
    ] {
      expect say(edit game, line) == say(edit other, line)
    }
  }

  expect say(edit game, "kick a1 n") != say(edit other, "kick a1 n")
}
