import ./field { Field }
import ./grid { Level, ball }
import ./samples { AnyKick }

// A model of how the coach picks kicks, which works the candidates out again for each one.
fn expected_kicks(
  playground: Playground,
  reports: [Report],
  holds: fn(Joins) -> Bool,
) -> List<KickNumber> {
  var left = List.filled_by(reports.size, at => at + 1)
  for dropped in reverse 1..=reports.size {
    rest = left.filter(number => number != dropped)
    if candidates(playground, rest.map(number => reports[number - 1])).all(holds) { left = rest }
  }

  left
}

type Kicks = List<AnyKick> where it.size <= 6

// Asks for hints and follows them, for as long as they're about the notes.
fn expect_kicks_as_in_the_model(field: Field, kicks: [Ball]) {
  playground = field.playground
  reports = kicks.map(kick => field.practice(kick))

  var notes = Joins.empty(playground.level)
  notes.join(0, Link { partner: 1, twist: :plain })
  notes.join(2, Link { partner: 5, twist: :mirrored })
  loop {
    match hint(playground, reports, notes) {
      :ruled_out(edge, link, named) => {
        expect named == expected_kicks(playground, reports, joins => joins.links[edge] != link)
        notes.unjoin(edge)
      }
      :certain(edge, link, named) => {
        expect named == expected_kicks(playground, reports, joins => joins.links[edge] == link)
        notes.join(edge, link)
      }
      :shoot(_, _) | :practice(_) => return
    }
  }
}

test "the coach names the kicks that remain after dropping spare ones, newest first" (
  is_small: Bool,
  number: u64,
  kicks: Kicks,
) {
  set_time_limit(120s)
  level: Level = if is_small { :small } else { :medium }
  expect_kicks_as_in_the_model(Field.deal(level, number), kicks.map(kick => kick.on(level)))
}

// The model is too slow to try many large fields.
test "the coach picks kicks the same way on a large field" {
  set_time_limit(120s)
  kicks = [ball(1, 0, :se), ball(4, 3, :n), ball(1, 0, :se), ball(10, 5, :w)]
  expect_kicks_as_in_the_model(Field.deal(:large, 3), kicks)
}
