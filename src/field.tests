import ./deduction
import ./grid { ball }
import ./narration
import ./samples { klein_bottle, yard }

test "a field needs complete joins, and a shot that scores from a spot" {
  expect Field.of(yard(), klein_bottle(), ball(0, 1, :w)) is not none
  expect Field.of(yard(), klein_bottle(), ball(0, 1, :e)) is none
  expect Field.of(yard(), klein_bottle(), ball(5, 2, :w)) is none

  var joins = klein_bottle()
  joins.unjoin(0)
  expect Field.of(yard(), joins, ball(0, 1, :w)) is none
}

test "a number always deals the same field, and the next deals another" (
  level: Level,
  number: u32,
) {
  expect Field.deal(level, number) == Field.deal(level, number)
  expect Field.deal(level, number) != Field.deal(level, u64(number) + 1)
}

test "everything on a field has a square of its own" (level: Level, number: u64) {
  playground = Field.deal(level, number).playground
  squares = [playground.goal] + playground.spots + playground.children.map(child => child.square)
  expect Set.of(squares).size == 5 + level.children and squares.all(square => level.has(square))
  expect Set.of(playground.children.map(child => child.name)).size == level.children
  expect playground.children.count(child => child.is_defender) == level.defenders
}

test "one or two shots score, and only by wrapping around" (level: Level, number: u64) {
  field = Field.deal(level, number)
  var goals = 0
  for kick in field.playground.shots() {
    shot = field.playground.shoot(field.joins, kick)
    if shot.ending is not :goal { continue }
    goals += 1
    expect shot.wraps(level) >= level.wraps
    expect field.playground.shoot(Joins.empty(level), kick).ending is :unjoined(_)
  }

  expect 1 <= goals <= 2
}

// Small fields 110, 144 and 226 once had such a shot.
test "no shot is sure to score before the first practice kick" {
  for number in 0..300 {
    playground = Field.deal(:small, u64(number)).playground
    possible = deduction.candidates(playground, [])
    for kick in playground.shots() {
      expect possible.any(joins => playground.shoot(joins, kick).ending is not :goal)
    }
  }
}

// NOTES.md has an open question about such ties.
test "where two scoring shots cross as many edges, the solution is one with a mirrored join" {
  (level, number) = each((Level.small, 508), (Level.large, 528), (Level.large, 595))
  field = Field.deal(level, u64(number))
  [first, second] = scoring_shots(field.playground, field.joins) else panic("two shots score")
  expect first.wraps(level) == second.wraps(level) and first.path[0] == field.solution
  expect narration.journey(field.joins, first).any(line => line.ends_with("(mirrored)"))
}
