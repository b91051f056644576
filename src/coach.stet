// Gives hints. The coach is handed only what the player has: the playground, the reports of the
// practice kicks and the player's own notes.
import random
import ./deduction { Sifted, candidates, explains, gives_all, needed_reports, sift }
import ./grid { Ball, Edge, Heading }
import ./joins { Joins, Link }
import ./playground { KickNumber, Playground, Report }

// Practice kicks are compared on this many candidates, which keeps a hint quick.
const sample_size = 200

// The numbers are those of the kicks that show it, oldest first.
pub type Hint =
  | ruled_out(Edge, Link, List<KickNumber>)  // one of the player's notes can't be right
  | certain(Edge, Link, List<KickNumber>)    // a join that's missing from the notes
  | shoot(Ball, plan_scores: Bool)           // a sure goal, which the notes may not show
  | practice(Ball)

pub spec fn is_true(hint: Hint, playground: Playground, joins: Joins) -> Bool {
  match hint {
    :ruled_out(edge, link, _) => joins.links[edge] != link
    :certain(edge, link, _) => joins.links[edge] == link
    :shoot(kick, _) => playground.spots.has(kick.square)
      and joins.level.has(kick.square)
      and playground.shoot(joins, kick).ending is :goal
    :practice(kick) => playground.level.has(kick.square)
  }
}

// The hint is true of all joins that would have given these kicks' reports. The spared kick, if
// there is one, doesn't count.
spec fn follows_from(
  hint: Hint,
  playground: Playground,
  reports: [Report],
  numbers: [KickNumber],
  spared: KickNumber?,
) -> Bool {
  every joins: Joins {
    if joins.level == playground.level
        and joins.is_complete()
        and gives_all(joins, playground, reports, numbers, spared) {
      is_true(hint, playground, joins)
    }
  }
}

pub fn hint(playground: Playground, reports: [Report], notes: Joins) -> Hint {
  require every report in reports { playground.level.has(report.kick.square) }
  require notes.level == playground.level

  // The hint is true however the edges are joined, so long as that fits the reports.
  claim every joins: Joins {
    if explains(joins, playground, reports) { is_true(result, playground, joins) }
  }

  // The kicks that it names were taken, and are named once each. They're enough by themselves, and
  // none is spare.
  claim if result is :ruled_out(_, _, numbers) | :certain(_, _, numbers) {
    (every number in numbers { 1 <= number <= reports.size })
      and (every at in 1..numbers.size { numbers[at - 1] < numbers[at] })
      and follows_from(result, playground, reports, numbers, none)
      and every spared in numbers {
        not follows_from(result, playground, reports, numbers, spared)
      }
  }

  // A promise says whether the player's notes show that goal too.
  claim if result is :shoot(kick, plan_scores) {
    plan_scores == (playground.shoot(notes, kick).ending is :goal)
  }

  // The coach only says that no shot is sure to score if each one could still miss.
  claim if result is :practice(_) {
    every kick: Ball {
      if playground.spots.has(kick.square) and playground.level.has(kick.square) {
        any joins: Joins {
          explains(joins, playground, reports) and playground.shoot(joins, kick).ending is not :goal
        }
      }
    }
  }

  Sifted { possible, rejects } = sift(playground, reports)
  for (edge, link) in notes.pairs() {
    if possible.all(joins => joins.links[edge] != link) {
      rivals = rejects.filter(reject => reject.joins.links[edge] == link)
      return :ruled_out(edge, link, needed_reports(playground, reports, rivals))
    }
  }

  example = possible.first() else panic("the real joins always fit the reports")
  for (edge, link) in example.pairs() {
    if notes.links[edge] != link and possible.all(joins => joins.links[edge] == link) {
      rivals = rejects.filter(reject => reject.joins.links[edge] != link)
      return :certain(edge, link, needed_reports(playground, reports, rivals))
    }
  }

  if sure_shot(playground, possible) is some(kick) {
    return :shoot(kick, plan_scores: playground.shoot(notes, kick).ending is :goal)
  }

  :practice(most_telling_kick(playground, possible))
}

// Counts the practice kicks that the coach would take on these joins before being sure of a goal.
// It's for the end of the game, when the joins are no longer secret.
pub fn count_kicks_needed(playground: Playground, joins: Joins) -> Int {
  var reports = List<Report>()
  loop {
    possible = candidates(playground, reports)
    if sure_shot(playground, possible) is not none { return reports.size }
    kick = most_telling_kick(playground, possible)
    reports.push(playground.practice(joins, kick) else panic("a field's joins are complete"))
  }
}

fn sure_shot(playground: Playground, possible: [Joins]) -> Ball? {
  playground.shots().first_where(kick => {
    possible.all(joins => playground.shoot(joins, kick).ending is :goal)
  })
}

// Returns the kick that should leave the fewest candidates. It's always a straight one, since a
// diagonal kick wraps too often for a person to follow.
fn most_telling_kick(playground: Playground, possible: [Joins]) -> Ball {
  claim playground.level.has(result.square)

  var rng = random.new(0)
  sample = rng.sample(possible, sample_size)
  kicks = playground.level.squares().flat_map(square => {
    [Heading.n, :e, :s, :w].map(heading => Ball { square, heading })
  })

  kicks.min_by(kick => pairs_that_sound_alike(playground, sample, kick))
    else panic("there are squares")
}

fn pairs_that_sound_alike(playground: Playground, sample: [Joins], kick: Ball) -> Int {
  var counts = Map<Report?, Int>()
  for joins in sample { counts.increment(playground.practice(joins, kick)) }
  counts.values().sum(count => count * (count - 1) / 2)
}
