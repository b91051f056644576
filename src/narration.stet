// Puts the game into words.
import ./coach { Hint }
import ./grid { Ball, Edge, Level, Square }
import ./joins { Crossing, Joins, Link }
import ./names
import ./playground { Child, Ending, KickNumber, Report }
import ./replay { Replay, Verdict }

pub const legend = "[G] goal   ( ) shooting spot   o post   Defenders' names are in CAPITALS."
pub const no_kicks = "You haven't taken a practice kick yet."

pub fn help(level: Level) -> Text {
  """
    Each colored edge is secretly joined to one other, so the ball never goes out.
    Through a plain join, a ball that leaves near the post on its left comes back in
    near the post on its left. A mirrored join swaps left and right. A ball that
    hits a post bounces straight back. Work out the joins, then score with one shot.

      kick c3 ne      Practice from any square: n, ne, e, se, s, sw, w or nw. The
                      ball rolls {level.roll} squares, and nobody stops it. You hear who it
                      passes and where it stops.
      follow 2        Kick the ball on from where practice kick 2 stopped, once
                      your kicks show which way it was rolling.
      join red blue   Note a join that you believe in. Add "mirrored" for a twist.
      unjoin red      Take one back.
      replay 2        Roll practice kick 2 again, going by your own joins.
      check           See which of your practice kicks your joins explain.
      plan c3 ne      Draw a shot from any square, going by your own joins. A kick
                      can be retraced backward, so try planning from the goal.
      shoot c3 ne     Take your one shot, from a ( ) spot. The ball rolls until it
                      scores, meets a defender or has gone all the way around.
      hint            Ask the coach, who knows only what your kicks have shown.
      map             See the playground and all that you've learned.
      help, quit      Read this again, or give up and see the answer.

    In a drawing, matching numbers mark where the ball left and came back. Where
    a path meets itself you'll see + or X, or * on an edge.
    """
}

fn child_list(children: [Child]) -> Text {
  if children.is_empty() { "nobody" } else { children.map(child => names.child(child)).join(", ") }
}

pub fn report(number: KickNumber, report: Report) -> Text {
  heard = child_list(report.passed)
  "Kick {number}, {names.kick(report.kick)}: passes {heard}, and stops at {names.square(report.stop)}."
}

pub fn unknown_direction(number: KickNumber, report: Report) -> Text {
  stop = names.square(report.stop)
  """
    Your kicks don't show yet which way kick {number} was rolling when it stopped at {stop}.
    Noting joins won't settle it. Take a different kick, and then try: follow {number}
    """
}

pub fn join(edge: Edge, link: Link) -> Text {
  "{names.edge(edge)} and {names.edge(link.partner)}, {link.twist.name}"
}

fn join_list(joins: [(Edge, Link)]) -> Text {
  joins.map(((edge, link)) => join(edge, link)).join("; ")
}

pub fn notes(notes: Joins) -> Text {
  joins = notes.pairs()
  if joins.is_empty() { "You have no joins noted." } else { "Your joins: {join_list(joins)}." }
}

pub fn replayed(replay: Replay) -> Text {
  finish = match replay.finish {
    :stopped(square) => "stops at {names.square(square)}"
    :unjoined(edge, left) => "reaches {names.edge(edge)} with {left.with_noun("square")} to go"
  }

  "By your joins: passes {child_list(replay.passed)}, and {finish}."
}

pub fn verdict(number: KickNumber, verdict: Verdict) -> Text {
  match verdict {
    :fits => "Kick {number} fits your joins."
    :open(edge, still_to_pass) =>
      "Kick {number} is open at {names.edge(edge)}. Still to pass: {child_list(still_to_pass)}."
    :clashes(suspects) =>
      "Kick {number} clashes. At least one of these is wrong: {join_list(suspects)}."
  }
}

pub fn untested(notes: [(Edge, Link)]) -> Text { "No kick tests: {join_list(notes)}." }

pub fn planned(ending: Ending) -> Text {
  outcome = match ending {
    :goal => "it rolls into the goal"
    :blocked(child) => "{names.child(child)} stops it at {names.square(child.square)}"
    :lap => "it comes all the way back to you"
    :unjoined(edge) => "it reaches {names.edge(edge)}, which you haven't joined yet"
  }

  "Going by your joins, {outcome}."
}

pub fn not_a_spot(spots: [Square]) -> Text {
  "Take your shot from one of the ( ) spots: {spots.map(spot => names.square(spot)).join(", ")}."
}

pub fn hint(hint: Hint) -> Text {
  match hint {
    :ruled_out(edge, link, numbers) =>
      "Coach: {kicks_that(numbers, "rule")} out {join(edge, link)}. Try: unjoin {names.edge(edge)}"
    :certain(edge, link, numbers) => {
      reason = "{kicks_that(numbers, "leave")} {names.edge(edge)} only one choice"
      edges = "{names.edge(edge)} {names.edge(link.partner)}"
      "Coach: {reason}. Try: join {edges} {link.twist.name}"
    }
    :shoot(kick, plan_scores) => {
      promise = "Coach: You've heard enough to be sure of a goal. Try: shoot {names.kick(kick)}"
      warning = "A plan won't show that goal, but it scores with any joins that fit your kicks."
      if plan_scores { promise } else { "{promise}\n{warning}" }
    }
    :practice(kick) => "Coach: No shot is sure to score yet. Try: kick {names.kick(kick)}"
  }
}

// Gives "Kick 3 rules" or "Kicks 1, 2 and 3 rule".
fn kicks_that(numbers: [KickNumber], verb: Str) -> Text {
  last = numbers.last() else panic("without a kick, any join is possible and none is certain")
  if numbers.size == 1 { return "Kick {last} {verb}s" }
  earlier = numbers[..numbers.size - 1].map(number => "{number}").join(", ")
  "Kicks {earlier} and {last} {verb}"
}

// One line for each wrap, numbered as in the drawing, and one if the ball hits a post. A ball that
// hits one only ever rolls between two posts, so it has no wraps.
pub fn journey(joins: Joins, path: [Ball]) -> List<Text> {
  var lines = List<Text>()
  for crossing in joins.crossings(path) {
    Crossing { edge, link, at } = crossing
    number = "{lines.size + 1}".pad_start(3)
    out = "out by {names.edge(edge)} from {names.square(path[at - 1].square)}"
    back = "in by {names.edge(link.partner)} at {names.kick(path[at])}"
    lines.push("{number}  {out}, {back}{if link.twist == :mirrored { " (mirrored)" } else { "" }}")
  }

  if path[..path.size - 1].any(ball => joins.level.ahead(ball) is :post) {
    lines.push("The ball hits a post, and bounces straight back.")
  }

  lines
}

pub fn tally(kick_count: Int, hint_count: Int, coach_kick_count: Int) -> Text {
  used = "{kick_count.with_noun("practice kick")} and {hint_count.with_noun("hint")}"
  "You used {used}. The coach needs {coach_kick_count.with_noun("kick")} here."
}
