// The end of the game, which draws the shot and reveals the joins.
import ./drawing
import ./field { Secrets }
import ./grid { Ball, Edge }
import ./joins { Joins, Link }
import ./names
import ./narration
import ./playground { Playground, Shot }

pub fn after_shot(playground: Playground, secrets: Secrets, notes: Joins, kick: Ball) -> Text {
  shot = playground.shoot(secrets.joins, kick)
  wraps = shot.wraps(playground.level).with_noun("time", "times")
  answer = "A scoring shot was {names.kick(secrets.solution)}."
  verdict = match shot.ending {
    :goal => "GOAL! The ball wraps around the world {wraps}, and rolls in."
    :blocked(child) =>
      "No goal: {names.child(child)} stops the ball at {names.square(child.square)}. {answer}"
    :lap => "No goal: the ball comes all the way back to you. {answer}"
    :unjoined(_) => panic("a field's joins are complete")
  }

  show(playground, secrets.joins, notes, shot, verdict)
}

pub fn after_giving_up(playground: Playground, secrets: Secrets, notes: Joins) -> Text {
  shot = playground.shoot(secrets.joins, secrets.solution)
  show(
    playground,
    secrets.joins,
    notes,
    shot,
    "This shot would have scored: {names.kick(secrets.solution)}.",
  )
}

fn show(playground: Playground, joins: Joins, notes: Joins, shot: Shot, verdict: Str) -> Text {
  var lines: List<Text> = [drawing.draw(playground, shot.path)]
  lines += narration.journey(joins, shot)
  lines.push("\n{verdict}\n\nThe joins were:")
  for (edge, link) in joins.pairs() {
    lines.push("  {narration.join(edge, link).pad_end(27)}{mark(notes, edge, link)}")
  }

  lines.join("\n")
}

// Compares the player's notes with a real join.
fn mark(notes: Joins, edge: Edge, link: Link) -> Str {
  match (notes.links[edge], notes.links[link.partner]) {
    (none, none) => "(not noted)"
    (some(noted), _) if noted == link => "(you had it)"
    (some(noted), _) if noted.partner == link.partner => "(you had the wrong twist)"
    else => "(you had another pairing)"
  }
}
