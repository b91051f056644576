import ./grid { ball }
import ./samples { ann, ben, kim, klein_bottle, tom, yard }

test "a practice kick names the children in order, and rolls past defenders and the goal" {
  kick = ball(5, 1, :e)
  expect yard().practice(klein_bottle(), kick)
    == Report { kick, passed: [ben, kim], stop: Square { column: 6, row: 2 } }
}

test "a child is named each time the ball gets there, but not for standing at its start" {
  kick = ball(1, 1, :n)
  expect yard().practice(klein_bottle(), kick)
    == Report { kick, passed: [ann, ann], stop: Square { column: 1, row: 0 } }
}

test "a shot scores through the mirrored join" {
  shot = yard().shoot(klein_bottle(), ball(0, 1, :w))
  expect shot.ending == :goal and shot.wraps(:small) == 1
  expect shot.path
    == [ball(0, 1, :w), ball(7, 2, :w), ball(6, 2, :w), ball(5, 2, :w), ball(4, 2, :w)]
}

test "a shot passes other children, but a defender blocks it" {
  expect yard().shoot(klein_bottle(), ball(0, 1, :e)).ending == :blocked(tom)
}

test "a shot that meets nothing ends after one lap" {
  shot = yard().shoot(klein_bottle(), ball(1, 3, :e))
  expect shot.ending == :lap and shot.path.size == 17 and shot.wraps(:small) == 2
}

test "neither kind of kick guesses at an edge that isn't joined" {
  expect yard().practice(Joins.empty(:small), ball(1, 3, :e)) is none
  expect yard().shoot(Joins.empty(:small), ball(1, 3, :e)).ending == :unjoined(2)
}
