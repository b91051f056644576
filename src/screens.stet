// Puts drawings and sentences together into the answers that take several lines. Nothing here can
// see a field's real joins, unless finale.stet hands them over.
import ./drawing
import ./grid { Ball }
import ./joins { Joins }
import ./narration
import ./playground { KickNumber, Playground, Report }
import ./replay { Replay, notes_used }

// Draws a path through these joins, and lists its wraps below.
pub fn show_path(playground: Playground, joins: Joins, path: [Ball]) -> Text {
  ([drawing.draw(playground, path)] + narration.journey(joins, path)).join("\n")
}

pub fn show_map(playground: Playground, notes: Joins, reports: [Report]) -> Text {
  var lines: List<Text> = [drawing.draw(playground, []), narration.legend]
  for at, report in reports { lines.push(narration.report(at + 1, report)) }
  if not notes.pairs().is_empty() { lines.push(narration.notes(notes)) }
  lines.join("\n")
}

// Draws what a shot would do if the player's notes were right.
pub fn show_plan(playground: Playground, notes: Joins, kick: Ball) -> Text {
  shot = playground.shoot(notes, kick)
  "{show_path(playground, notes, shot.path)}\n{narration.planned(shot.ending)}"
}

pub fn show_replay(
  playground: Playground,
  notes: Joins,
  number: KickNumber,
  report: Report,
) -> Text {
  replay = Replay(playground, notes, report)
  """
    {show_path(playground, notes, replay.path)}
    {narration.report(number, report)}
    {narration.replayed(replay)}
    {narration.verdict(number, replay.verdict)}
    """
}

pub fn show_check(playground: Playground, notes: Joins, reports: [Report]) -> Text {
  if reports.is_empty() { return narration.no_kicks }

  var lines = List<Text>(), untested = notes.pairs()
  for at, report in reports {
    replay = Replay(playground, notes, report)
    lines.push(narration.verdict(at + 1, replay.verdict))

    // This goes by the whole path, including any part after a clash.
    used = notes_used(notes, replay.path)
    untested.retain(note => not used.has(note))
  }

  if not untested.is_empty() { lines.push(narration.untested(untested)) }
  lines.join("\n")
}
