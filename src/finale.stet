// The end of the game, which draws the shot and reveals the joins, and where the practice kicks
// went.
import ./coach
import ./field { Secrets }
import ./grid { Ball, Edge }
import ./joins { Joins, Link }
import ./names
import ./narration
import ./playground { Playground, Report, Shot }
import ./screens { show_path }

// A game that's over.
pub data Finale {
  playground: read Playground,
  secrets: Secrets,
  notes: Joins,
  reports: [Report],
  hint_count: Int,
}

pub fn Finale.after_shot(self, kick: Ball) -> Text {
  shot = @playground.shoot(@secrets.joins, kick)
  wraps = shot.wraps(@playground.level).with_noun("time", "times")
  answer = "A scoring shot was {names.kick(@secrets.solution)}."
  verdict = match shot.ending {
    :goal => "GOAL! The ball wraps around the world {wraps}, and rolls in."
    :blocked(child) =>
      "No goal: {names.child(child)} stops the ball at {names.square(child.square)}. {answer}"
    :lap => "No goal: the ball comes all the way back to you. {answer}"
    :unjoined(_) => panic("a field's joins are complete")
  }

  coach_kick_count = coach.count_kicks_needed(@playground, @secrets.joins)
  "{@show(shot, verdict)}\n\n{narration.tally(@reports.size, @hint_count, coach_kick_count)}"
}

pub fn Finale.after_giving_up(self) -> Text {
  shot = @playground.shoot(@secrets.joins, @secrets.solution)
  @show(shot, "This shot would have scored: {names.kick(@secrets.solution)}.")
}

fn Finale.show(self, shot: Shot, verdict: Str) -> Text {
  joins = @secrets.joins
  var lines: List<Text> = [show_path(@playground, joins, shot.path)]
  lines.push("\n{verdict}\n\nThe joins were:")
  for (edge, link) in joins.pairs() {
    lines.push("  {narration.join(edge, link).pad_end(27)}{mark(@notes, edge, link)}")
  }

  if not @reports.is_empty() { lines.push("\nYour practice kicks went through:") }
  for at, report in @reports {
    lines.push("  Kick {at + 1}, {names.kick(report.kick)}: {route(joins, report.kick)}")
  }

  lines.join("\n")
}

// Names the edges that a practice kick left and came back by.
fn route(joins: Joins, kick: Ball) -> Text {
  wraps = joins.crossings(joins.practice_path(kick))
    .map(crossing => "{names.edge(crossing.edge)} to {names.edge(crossing.link.partner)}")

  if wraps.is_empty() { "no edge" } else { wraps.join(", ") }
}

// Compares the player's notes with a real join.
fn mark(notes: Joins, edge: Edge, link: Link) -> Str {
  match (notes.links[edge], notes.links[link.partner]) {
    (none, none) => "(not noted)"
    (some(noted), _) if noted == link => "(you had it)"
    (some(noted), _) if noted.partner == link.partner => "(you had the wrong twist)"
    else => "(you had another pairing)"
  }
}
