// Rolls a practice kick again by the player's notes, and compares that with what they heard.
// Nothing here can see a field's real joins.
import ./grid { Ball, Edge, Square }
import ./joins { Crossing, Joins, Link, stays_stuck }
import ./playground { Child, Playground, Report }

pub type Finish = stopped(Square) | unjoined(Edge, squares_left: Int)

pub type Verdict =
  | fits
  | open(Edge, still_to_pass: List<Child>)
  | clashes(suspects: List<(Edge, Link)>)  // at least one of these notes is wrong

// `path` has the ball as it was kicked, and then after each step.
pub data Replay { path: List<Ball>, passed: List<Child>, finish: Finish, verdict: Verdict }

pub fn Replay.new(playground: Playground, notes: Joins, report: Report) -> Replay {
  require notes.level.has(report.kick.square)

  // The ball goes by the notes, and passes just the children on its path.
  claim every steps, ball in result.path { notes.after(report.kick, steps) == ball }
  claim result.passed == playground.passed_within(notes, report.kick, result.path.size - 1)

  // A kick fits just when the notes would have given its report.
  claim (result.verdict is :fits) == (playground.practice(notes, report.kick) == report)

  // It's open just when it can't roll the whole distance, and its children so far are in turn.
  claim (result.verdict is :open(_, _))
    == (playground.practice(notes, report.kick) is none
      and result.passed.is_prefix_of(report.passed))
  claim if result.verdict is :open(edge, rest) {
    notes.links[edge] is none and result.passed + rest == report.passed
  }

  // However the edges are really joined, a clash never blames only notes that are right.
  claim every joins: Joins {
    if joins.level == notes.level and playground.practice(joins, report.kick) == report {
      is_just(result.verdict, notes, joins)
    }
  }

  path = notes.practice_path(report.kick)
  var passed = List<Child>(), out_of_turn: Int? = none
  for steps in 1..path.size {
    invariant passed == playground.passed_within(notes, report.kick, steps - 1)
    invariant (out_of_turn is none) == passed.is_prefix_of(report.passed)
    invariant if out_of_turn is some(first) {
      1 <= first < steps
        and not playground.passed_within(notes, report.kick, first).is_prefix_of(report.passed)
    }

    child = playground.child_at(path[steps].square) else continue
    if out_of_turn is none and report.passed.get(passed.size) != child { out_of_turn = steps }
    passed.push(child)
  }

  finish = finish_of(notes, path)
  verdict: Verdict = if out_of_turn is some(steps) {
    :clashes(notes_used(notes, path[..steps + 1]))
  } else {
    match finish {
      :unjoined(edge, _) => :open(edge, report.passed[passed.size..])
      :stopped(square) if square == report.stop and passed.size == report.passed.size => :fits
      :stopped(_) => :clashes(notes_used(notes, path))
    }
  }

  proof stays_stuck(notes, report.kick, min(path.size, notes.level.roll), notes.level.roll)
  spec blamed_steps = out_of_turn else path.size - 1
  prove every joins: Joins {
    if joins.level == notes.level and playground.practice(joins, report.kick) == report {
      is_just(verdict, notes, joins)
    }
  } by {
    if verdict is :clashes(suspects) and are_right(suspects, joins) {
      right_notes_roll_alike(
        playground,
        notes,
        joins,
        suspects,
        report.kick,
        path[..blamed_steps + 1],
        blamed_steps,
      )
      children_stay_passed(playground, joins, report.kick, blamed_steps, notes.level.roll)
    }
  }

  Replay { path, passed, finish, verdict }
}

// A clash lists only notes of the player's, and at least one of them isn't among these joins.
spec fn is_just(verdict: Verdict, notes: Joins, joins: Joins) -> Bool {
  if verdict is :clashes(suspects) {
    are_right(suspects, notes) and not are_right(suspects, joins)
  } else {
    true
  }
}

spec fn are_right(listed: [(Edge, Link)], joins: Joins) -> Bool {
  every (edge, link) in listed { joins.links[edge] == link }
}

// These are notes, and every edge that the path leaves by is in one of them.
spec fn lists_all_used(listed: [(Edge, Link)], notes: Joins, path: [Ball]) -> Bool {
  are_right(listed, notes) and every at in 0..path.size - 1 {
    if notes.level.has(path[at].square) and notes.level.ahead(path[at]) is :edge(exit) {
      any (edge, link) in listed { edge == exit.edge or link.partner == exit.edge }
    }
  }
}

// If the notes that a ball went through are right, the real ball went the same way.
proof fn right_notes_roll_alike(
  playground: Playground,
  notes: Joins,
  joins: Joins,
  listed: [(Edge, Link)],
  kick: Ball,
  path: [Ball],
  steps: Int,
) {
  require joins.level == notes.level, 0 <= steps < path.size
  require every at, ball in path { notes.after(kick, at) == ball }
  require lists_all_used(listed, notes, path), are_right(listed, joins)

  claim joins.after(kick, steps) == notes.after(kick, steps)
  claim playground.passed_within(joins, kick, steps) == playground.passed_within(notes, kick, steps)

  if steps > 0 {
    right_notes_roll_alike(playground, notes, joins, listed, kick, path, steps - 1)
  }
}

proof fn children_stay_passed(
  playground: Playground,
  joins: Joins,
  kick: Ball,
  earlier: Int,
  later: Int,
) {
  require 0 <= earlier <= later

  claim playground.passed_within(joins, kick, earlier)
    .is_prefix_of(playground.passed_within(joins, kick, later))

  if earlier < later {
    children_stay_passed(playground, joins, kick, earlier, later - 1)
  }
}

fn finish_of(notes: Joins, path: [Ball]) -> Finish {
  steps = path.size - 1
  if steps == notes.level.roll { return :stopped(path[steps].square) }
  :edge(exit) = notes.level.ahead(path[steps]) else panic("only an edge can be unjoined")
  :unjoined(exit.edge, notes.level.roll - steps)
}

// Lists the notes that a path went through, each once, in the order that notes are always listed.
pub fn notes_used(notes: Joins, path: [Ball]) -> List<(Edge, Link)> {
  claim lists_all_used(result, notes, path)

  crossings = notes.crossings(path)
  used = notes.pairs().filter(((edge, link)) => {
    crossings.any(crossing => crossing.edge == edge or crossing.edge == link.partner)
  })

  prove every crossing in crossings {
    Crossing { edge: left_by, link, .. } = crossing
    if left_by < link.partner {
      used.has((left_by, link))
    } else {
      used.has((link.partner, Link { partner: left_by, twist: link.twist }))
    }
  }

  used
}
