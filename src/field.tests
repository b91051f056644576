import ./deduction
import ./grid { ball }
import ./names
import ./narration
import ./samples { klein_bottle, yard }

test "a field needs complete joins, and a shot that scores from a spot" {
  expect Field.of(yard(), klein_bottle(), ball(0, 1, :w)) is not none
  expect Field.of(yard(), klein_bottle(), ball(0, 1, :e)) is none
  expect Field.of(yard(), klein_bottle(), ball(5, 2, :w)) is none

  var joins = klein_bottle()
  joins.unjoin(0)
  expect Field.of(yard(), joins, ball(0, 1, :w)) is none
}

test "a number always deals the same field, and the next deals another" (
  level: Level,
  number: u32,
) {
  expect Field.deal(level, number) == Field.deal(level, number)
  expect Field.deal(level, number) != Field.deal(level, u64(number) + 1)
}

// All that a number decides, in a form that doesn't depend on the game's sentences or pictures.
fn describe(field: Field) -> Text {
  playground = field.playground
  spots = playground.spots.map(spot => names.square(spot))
  children = playground.children.map(child => "{names.child(child)} {names.square(child.square)}")
  joins = field.joins.pairs().map(((edge, link)) => {
    "{names.edge(edge)} {names.edge(link.partner)} {link.twist.name}"
  })

  """
    goal {names.square(playground.goal)}; spots {spots.join(" ")}; shot {names.kick(field.solution)}
    {children.sorted().join(", ")}
    {joins.join(", ")}
    """
}

// Players pass field numbers on, so the next three tests hold the fields as they were first
// released. If one fails, undo the change to dealing, and don't record new answers.
test "the README's field never changes" {
  expect describe(Field.deal(:small, 1)) == """
    goal d1; spots f2 f4 g2 g4; shot f4 sw
    Ben d3, Cal g3, Fay f1, IVY a4, Max d4, NED a1, OLI f3, Sue h1
    red pink mirrored, blue gold plain, green teal mirrored
    """
}

// The 64-bit FNV-1a hash of these fields' descriptions.
fn fingerprint(level: Level, numbers: [u64]) -> u64 {
  var hash: u64 = 0xcbf29ce484222325
  for number in numbers {
    for byte in describe(Field.deal(level, number)).bytes {
      hash = (hash ^ u64(byte)) *% 0x100000001b3
    }
  }

  hash
}

test "the first 600 fields of each level never change" {
  set_time_limit(120s)
  (level, first, expected) = each(
    (Level.small, 0, u64(0x06de8bd8551bb442)),
    (Level.small, 300, u64(0x0b78241c687aee7c)),
    (Level.medium, 0, u64(0x24afc85898f1b62c)),
    (Level.medium, 300, u64(0xa0e988abfc13398f)),
    (Level.large, 0, u64(0x84b193b9e999da98)),
    (Level.large, 300, u64(0xa02003072ff2ff06)),
  )
  expect fingerprint(level, List.filled_by(300, at => u64(first + at))) == expected
}

test "fields with large numbers never change" {
  numbers: List<u64> = [65_536, 99_999, 100_000, 1 << 32, 1 << 63, u64.max_value()]
  expect Level.all.map(level => fingerprint(level, numbers))
    == [0x824364cb4ccfac25, 0x4b1647dc2a9c6c25, 0xd3d271c64b08fcd5]
}

test "everything on a field has a square of its own" (level: Level, number: u64) {
  playground = Field.deal(level, number).playground
  squares = [playground.goal] + playground.spots + playground.children.map(child => child.square)
  expect Set.of(squares).size == 5 + level.children and squares.all(square => level.has(square))
  expect Set.of(playground.children.map(child => child.name)).size == level.children
  expect playground.children.count(child => child.is_defender) == level.defenders
}

test "one or two shots score, and only by wrapping around" (level: Level, number: u64) {
  field = Field.deal(level, number)
  var goals = 0
  for kick in field.playground.shots() {
    shot = field.playground.shoot(field.joins, kick)
    if shot.ending is not :goal { continue }
    goals += 1
    expect shot.wraps(level) >= level.wraps
    expect field.playground.shoot(Joins.empty(level), kick).ending is :unjoined(_)
  }

  expect 1 <= goals <= 2
}

// Small fields 110, 144 and 226 once had such a shot.
test "no shot is sure to score before the first practice kick" {
  for number in 0..300 {
    playground = Field.deal(:small, u64(number)).playground
    possible = deduction.candidates(playground, [])
    for kick in playground.shots() {
      expect possible.any(joins => playground.shoot(joins, kick).ending is not :goal)
    }
  }
}

// The other shot needn't go through one.
test "where two scoring shots cross as many edges, the solution is one with a mirrored join" {
  (level, number) = each((Level.small, 508), (Level.large, 528), (Level.large, 595))
  field = Field.deal(level, u64(number))
  [first, second] = scoring_shots(field.playground, field.joins) else panic("two shots score")
  expect first.wraps(level) == second.wraps(level) and first.path[0] == field.solution
  expect narration.journey(field.joins, first.path).any(line => line.ends_with("(mirrored)"))
}
