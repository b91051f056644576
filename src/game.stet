// One game: what the player has done so far, and the answer to each command.
part game_proofs

import ./coach { Hint }
import ./command { Command, Mistake, bad_kick_number }
import ./deduction
import ./field { Field }
import ./finale { Finale }
import ./grid { Ball }
import ./joins { Joins }
import ./narration
import ./playground { KickNumber, Playground, Report }
import ./screens { show_check, show_map, show_plan, show_replay }

pub type Game {
  field: Field,
  reports: List<Report> = [],
  notes: Joins,  // how the player thinks that the edges are joined
  hints: Size = 0,
  pub readonly is_over: Bool = false,
}
  claim @notes.level == @field.playground.level
  // What the player has been told is true of this field.
  claim every report in @reports {
    @field.playground.level.has(report.kick.square) and @field.practice(report.kick) == report
  }

pub fn Game.new(take field: Field) -> Game {
  claim identical(result.field, field) and result.reports.is_empty() and not result.is_over

  Game { notes: Joins.empty(field.playground.level), field }
}

// Returns the text to print. It uses no port, so that text is all that a command can tell the
// player.
//
// Three claims spell out words that the player has to see. If they took those from narration.stet,
// they'd still hold when it lost the words or printed them at the wrong time.
pub fn Game.play(edit self, command: Command) -> Text uses nothing {
  spec asked = old @kick_asked(command)

  // Every command: the joins stay fixed, and they're only taken out when the game ends, which takes
  // giving up or a shot from a spot.
  claim identical(@field, old @field)
  claim if not @is_over { Field.secrets never called }
  claim @is_over == (old @is_over or ends_the_game(@field.playground, command))

  // Refusals: only a shot from elsewhere, a `follow` with no kick to take or a replay of a kick
  // that wasn't taken is refused, and that costs nothing.
  claim fails == match command {
    :shoot(kick) => not @field.playground.spots.has(kick.square)
    :follow(_) => asked is none
    :replay(number) => number < 1 or number > old @reports.size
    else => false
  }

  claim if fails { identical(self, old self) }

  // `kick` and `follow`: the reports are those of the kicks that were asked for, and no others.
  claim @reports
    == if asked is some(kick) { old @reports + [@field.practice(kick)] } else { old @reports }
  claim if asked is some(kick) {
    succeeds and result == narration.report(@reports.size, @field.practice(kick))
  }

  // `follow`: the new kick starts where the earlier one was heard to stop, on the ball's real
  // heading. A kick that was taken is only refused while the reports leave that heading in doubt,
  // and then the advice says what would help.
  claim if command is :follow(number) and 1 <= number <= old @reports.size {
    earlier = (old @reports)[number - 1]
    if asked is some(kick) {
      kick.square == earlier.stop
        and @field.secrets().joins.after(earlier.kick, @field.playground.level.roll) == kick
    } else {
      deduction.is_in_doubt(@field.playground, old @reports, earlier.kick)
    }
  }

  claim if command is :follow(number)
      and 1 <= number <= old @reports.size
      and fails Mistake { advice } {
    advice.ends_with("Take a different kick, and then try: follow {number}")
  }

  // `join` and `unjoin`: the player's notes only change when they say so.
  claim if command is not :join(_, _) | :unjoin(_) { @notes == old @notes }
  claim if command is :join(edge, link) { @notes.is_after_joining(old @notes, edge, link) }
  claim if command is :unjoin(edge) { @notes.is_after_unjoining(old @notes, edge) }

  // `replay` and `check`: they change nothing, so they count as neither a kick nor a hint.
  claim if command is :replay(_) | :check { identical(self, old self) }

  // `plan`: it shows a goal just when the shot scores by the player's notes.
  claim if command is :plan(kick) {
    succeeds and result.ends_with("it rolls into the goal.") == @scores_by_notes(kick)
  }

  // `hint`: the one that's printed is the one that's proved true. A promised goal has a warning
  // just when its plan shows no goal, so the player reads one or the other, and never both.
  claim if command is :hint { succeeds and result == narration.hint(@hint()) }
  claim if command is :hint and @hint() is :shoot(kick, _) {
    warning = "A plan won't show that goal, but it scores with any joins that fit your kicks."
    succeeds and result.ends_with(warning) != @scores_by_notes(kick)
  }

  match command {
    :kick(kick) => @practice(kick)
    :follow(number) => @practice(@onward_kick(number))
    :join(edge, link) => {
      @notes.join(edge, link)
      narration.notes(@notes)
    }
    :unjoin(edge) => {
      @notes.unjoin(edge)
      narration.notes(@notes)
    }
    :replay(number) => show_replay(@field.playground, @notes, number, @report(number, "replay"))
    :check => show_check(@field.playground, @notes, @reports)
    :plan(kick) => show_plan(@field.playground, @notes, kick)
    :shoot(kick) => @shoot(kick)
    :hint => {
      @hints += 1
      narration.hint(@hint())
    }
    :map => @map()
    :help => narration.help(@field.playground.level)
    :quit => {
      @is_over = true
      @finale().after_giving_up()
    }
  }
}

spec fn ends_the_game(playground: Playground, command: Command) -> Bool {
  command is :quit or (command is :shoot(kick) and playground.spots.has(kick.square))
}

// The practice kick that a command asks for, if there is one.
spec fn Game.kick_asked(self, command: Command) -> Ball? {
  match command {
    :kick(kick) => kick
    :follow(number) if 1 <= number <= @reports.size =>
      deduction.known_end(@field.playground, @reports, @reports[number - 1])
    else => none
  }
}

spec fn Game.scores_by_notes(self, kick: Ball) -> Bool {
  @notes.level.has(kick.square) and @field.playground.shoot(@notes, kick).ending is :goal
}

fn Game.practice(edit self, kick: Ball) -> Text {
  report = @field.practice(kick)
  @reports.push(report)
  narration.report(@reports.size, report)
}

// `verb` is the command that named the kick, for the advice if it wasn't taken.
fn Game.report(self, number: KickNumber, verb: Str) -> read Report {
  if not (1 <= number <= @reports.size) { fail bad_kick_number(verb) }
  @reports[number - 1]
}

// The new kick's report will print its direction. Taking that from the real joins could tell the
// player more than they've heard, so it has to follow from the reports.
fn Game.onward_kick(self, number: KickNumber) -> Ball {
  report = @report(number, "follow")
  deduction.known_end(@field.playground, @reports, report)
    else fail Mistake { advice: narration.unknown_direction(number, report) }
}

fn Game.hint(self) -> Hint {
  claim coach.is_true(result, @field.playground, @field.secrets().joins)

  coach.hint(@field.playground, @reports, @notes)
}

fn Game.shoot(edit self, kick: Ball) -> Text {
  if not @field.playground.spots.has(kick.square) {
    fail Mistake { advice: narration.not_a_spot(@field.playground.spots) }
  }

  @is_over = true
  @finale().after_shot(kick)
}

// This takes out the secrets, so it's only for a game that's over.
fn Game.finale(self) -> Finale {
  Finale {
    playground: @field.playground,
    secrets: @field.secrets(),
    notes: @notes,
    reports: @reports,
    hint_count: @hints,
  }
}

pub fn Game.map(self) -> Text { show_map(@field.playground, @notes, @reports) }
