// Rolls a practice kick again by the player's notes, and compares that with what they heard.
// Nothing here can see a field's real joins.
import ./grid { Ball, Edge, Square }
import ./joins { Joins, Link }
import ./playground { Child, Playground, Report }

pub type Finish = stopped(Square) | unjoined(Edge, squares_left: Int)

pub type Verdict =
  | fits
  | open(Edge, still_to_pass: List<Child>)
  | clashes(suspects: List<(Edge, Link)>)  // at least one of these notes is wrong

// `path` has the ball as it was kicked, and then after each step.
pub data Replay { path: List<Ball>, passed: List<Child>, finish: Finish, verdict: Verdict }

pub fn Replay.new(playground: Playground, notes: Joins, report: Report) -> Replay {
  require notes.level.has(report.kick.square)

  path = notes.practice_path(report.kick)
  var passed = List<Child>(), out_of_turn: Int? = none
  for steps in 1..path.size {
    child = playground.child_at(path[steps].square) else continue
    if out_of_turn is none and report.passed.get(passed.size) != child { out_of_turn = steps }
    passed.push(child)
  }

  finish = finish_of(notes, path)
  verdict: Verdict = if out_of_turn is some(steps) {
    :clashes(notes_used(notes, path[..steps + 1]))
  } else {
    match finish {
      :unjoined(edge, _) => :open(edge, report.passed[passed.size..])
      :stopped(square) if square == report.stop and passed.size == report.passed.size => :fits
      :stopped(_) => :clashes(notes_used(notes, path))
    }
  }

  Replay { path, passed, finish, verdict }
}

fn finish_of(notes: Joins, path: [Ball]) -> Finish {
  steps = path.size - 1
  if steps == notes.level.roll { return :stopped(path[steps].square) }
  :edge(exit) = notes.level.ahead(path[steps]) else panic("only an edge can be unjoined")
  :unjoined(exit.edge, notes.level.roll - steps)
}

// Lists the notes that a path went through, each once, in the order that notes are always listed.
fn notes_used(notes: Joins, path: [Ball]) -> List<(Edge, Link)> {
  crossings = notes.crossings(path)
  notes.pairs().filter(((edge, link)) => {
    crossings.any(((left_by, _)) => left_by == edge or left_by == link.partner)
  })
}

// Lists the notes that no replay goes through, before or after a clash.
pub fn untested_notes(notes: Joins, replays: [Replay]) -> List<(Edge, Link)> {
  notes.pairs().filter(note => not replays.any(replay => notes_used(notes, replay.path).has(note)))
}
