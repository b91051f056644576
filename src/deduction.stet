// Works out what the practice kicks have shown, by trying every way to join the edges. There are at
// most 30,240. Nothing here can see a field's real joins.
//
// First comes the sifting, then the kicks that a hint names, and last where `follow` starts from.
import ./grid { Ball, Edge, max_edges }
import ./joins { Joins, Link }
import ./playground { KickNumber, Playground, Report }

// These joins would have given this report.
spec fn gives(joins: Joins, playground: Playground, report: Report) -> Bool {
  joins.level.has(report.kick.square) and playground.practice(joins, report.kick) == report
}

// These joins are complete, and would have given exactly these reports.
pub spec fn explains(joins: Joins, playground: Playground, reports: [Report]) -> Bool {
  joins.level == playground.level
    and joins.is_complete()
    and every report in reports { gives(joins, playground, report) }
}

// These joins would have given the reports of all of these kicks, apart from the spared one.
pub spec fn gives_all(
  joins: Joins,
  playground: Playground,
  reports: [Report],
  numbers: [KickNumber],
  spared: KickNumber?,
) -> Bool {
  every number in numbers {
    number == spared
      or (1 <= number <= reports.size and gives(joins, playground, reports[number - 1]))
  }
}

// Joins that the reports rule out. `misfit` is the oldest kick that does so.
pub data Reject { joins: Joins, misfit: KickNumber }

spec fn Reject.is_sound(self, playground: Playground, reports: [Report]) -> Bool {
  @joins.level == playground.level
    and @joins.is_complete()
    and 1 <= @misfit <= reports.size
    and not gives(@joins, playground, reports[@misfit - 1])
    and every at in 0..@misfit - 1 { gives(@joins, playground, reports[at]) }
}

pub data Sifted { possible: List<Joins>, rejects: List<Reject> }

// Returns all the joins that the field might have, as far as the reports show.
pub fn candidates(playground: Playground, reports: [Report]) -> List<Joins> {
  require every report in reports { playground.level.has(report.kick.square) }

  claim every joins in result { explains(joins, playground, reports) }
  claim every joins: Joins {
    if explains(joins, playground, reports) { result.has(joins) }
  }

  sift(playground, reports).possible
}

// Sorts every way to join the edges by whether it fits the reports.
pub fn sift(playground: Playground, reports: [Report]) -> Sifted {
  require every report in reports { playground.level.has(report.kick.square) }

  claim every joins in result.possible { explains(joins, playground, reports) }
  claim every reject in result.rejects { reject.is_sound(playground, reports) }
  claim every joins: Joins {
    if explains(joins, playground, reports) { result.possible.has(joins) }
  }

  claim every joins: Joins {
    if joins.level == playground.level and joins.is_complete() {
      result.possible.has(joins) or any reject in result.rejects { reject.joins == joins }
    }
  }

  all = completions(Joins.empty(playground.level))
  var possible = List<Joins>(), rejects = List<Reject>()
  for done, joins in all {
    invariant every at in 0..done {
      possible.has(all[at]) or any reject in rejects { reject.joins == all[at] }
    }

    match reports.find_where(report => playground.practice(joins, report.kick) != report) {
      some(at) => rejects.push(Reject { joins, misfit: at + 1 })
      none => possible.push(joins)
    }
  }

  Sifted { possible, rejects }
}

spec fn completes(full: Joins, partial: Joins) -> Bool {
  full.level == partial.level and full.is_complete() and every edge in 0..max_edges {
    partial.links[edge] is none or partial.links[edge] == full.links[edge]
  }
}

// Returns every way to join the edges that are still free.
fn completions(partial: Joins) -> List<Joins> {
  claim every full in result { full.level == partial.level and full.is_complete() }
  claim every full: Joins {
    if completes(full, partial) { result.has(full) }
  }

  count = partial.level.edge_count()
  edge = partial.links[..count].find_where(link => link is none) else return [partial]
  var found = List<Joins>()
  for partner in 0..count {
    invariant every full: Joins {
      if completes(full, partial) and full.links[edge] is some(link) and link.partner < partner {
        found.has(full)
      }
    }

    if partner == edge or partial.links[partner] is not none { continue }
    found += completions(with_join(partial, edge, Link { partner, twist: :plain }))
    found += completions(with_join(partial, edge, Link { partner, twist: :mirrored }))
  }

  found
}

fn with_join(partial: Joins, edge: Edge, link: Link) -> Joins {
  require edge != link.partner,
    edge < partial.level.edge_count(),
    link.partner < partial.level.edge_count()
  require partial.links[edge] is none, partial.links[link.partner] is none

  claim result.level == partial.level
  claim every full: Joins {
    if completes(full, partial) and full.links[edge] == link { completes(full, result) }
  }

  var joins = partial
  joins.join(edge, link)
  joins
}

// Returns the numbers of the reports that are needed to rule out all of these rivals, oldest
// first. They're the ones that remain after going from the newest to the oldest, and dropping each
// that the rest can do without.
//
// Trying each drop would sift the joins again for every report. But a report has to stay only if
// it's the oldest misfit of a rival that fits the newer ones that stayed, so this goes straight
// from one that stays to the next.
pub fn needed_reports(
  playground: Playground,
  reports: [Report],
  rivals: [Reject],
) -> List<KickNumber> {
  proved require every rival in rivals { rival.is_sound(playground, reports) }

  claim every number in result { 1 <= number <= reports.size }
  claim every at in 1..result.size { result[at - 1] < result[at] }

  // They're enough, and each is the only one of them that rules out some rival.
  claim every rival in rivals {
    not gives_all(rival.joins, playground, reports, result, none)
  }

  claim every spared in result {
    any rival in rivals { gives_all(rival.joins, playground, reports, result, spared) }
  }

  var needed = List<KickNumber>(), left = copy rivals
  loop {
    invariant every number in needed { 1 <= number <= reports.size }
    invariant every at in 1..needed.size { needed[at - 1] < needed[at] }
    invariant every rival in left { rivals.has(rival) and rival.is_sound(playground, reports) }
    invariant every rival in left {
      every number in needed { rival.misfit < number }
    }

    invariant every rival in left { gives_all(rival.joins, playground, reports, needed, none) }
    invariant every rival in rivals {
      left.has(rival) or not gives_all(rival.joins, playground, reports, needed, none)
    }

    invariant every spared in needed {
      any rival in rivals {
        rival.misfit == spared and gives_all(rival.joins, playground, reports, needed, spared)
      }
    }

    newest = left.max_by(rival => rival.misfit)?.misfit else return needed
    needed.insert(0, newest)
    report = reports[newest - 1]
    left.retain(rival => playground.practice(rival.joins, report.kick) == report)
  }
}

// Returns the ball as this report's kick left it, or none if the reports don't show which way it
// was rolling. A report only gives the square.
pub fn known_end(playground: Playground, reports: [Report], report: Report) -> Ball? {
  require every other in reports { playground.level.has(other.kick.square) }
  proved require reports.has(report)

  // That's how the kick ends however the edges are joined, so long as that fits the reports.
  claim if result is some(end) {
    every joins: Joins {
      if explains(joins, playground, reports) { joins.after(report.kick, joins.level.roll) == end }
    }
  }

  // It's only unknown if two sets of joins fit the reports, and end the kick on different headings.
  claim if result is none { is_in_doubt(playground, reports, report.kick) }

  // One report is usually enough. That saves trying every set of joins on all the others.
  var possible = candidates(playground, [report])
  if shared_end(possible, report.kick) is some(end) { return end }

  possible.retain(joins => reports.all(other => playground.practice(joins, other.kick) == other))
  prove every joins in possible { explains(joins, playground, reports) }
  prove every joins in possible {
    joins.after(report.kick, joins.level.roll)?.square == report.stop
  }

  shared_end(possible, report.kick)
}

pub spec fn is_in_doubt(playground: Playground, reports: [Report], kick: Ball) -> Bool {
  any one: Joins {
    explains(one, playground, reports) and any other: Joins {
      explains(other, playground, reports)
        and one.after(kick, one.level.roll)?.heading != other.after(kick, other.level.roll)?.heading
    }
  }
}

// Returns none unless the kick ends alike under all of these joins.
fn shared_end(possible: [Joins], kick: Ball) -> Ball? {
  claim possible.size > 0
  claim if result is some(end) {
    every joins in possible { joins.after(kick, joins.level.roll) == end }
  } else {
    any joins in possible {
      joins.after(kick, joins.level.roll) != possible[0].after(kick, possible[0].level.roll)
    }
  }

  example = possible.first() else panic("the real joins always fit the reports")
  end = example.practice_end(kick)
  if possible.all(joins => joins.practice_end(kick) == end) { end } else { none }
}
