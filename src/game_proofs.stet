// The rules of a game that aren't about one call of `Game.play`. The program calls nothing here.
part of game

import ./replay { Replay }

// What the player reads after a command, whether it's played or refused.
fn Game.answer(edit self, command: Command) -> Text {
  @play(command) catch mistake { mistake.advice }
}

// Everything but the field's secrets is the same.
spec fn look_alike(a: Game, b: Game) -> Bool {
  a.field.playground == b.field.playground and identical(Game { ..a, field: b.field }, b)
}

pub proof fn new_games_ignore_the_secrets(a: Field, b: Field) {
  require a.playground == b.playground

  claim look_alike(Game.new(a), Game.new(b))
}

// The secret joins reach the player only through the practice kicks that they ask for. Until the
// game ends, every command prints the same text in two games whose joins may differ, and they still
// look alike afterward. So by induction, a whole game does, for as long as its practice kicks'
// reports agree.
pub fn answers_ignore_the_secrets(edit a: Game, edit b: Game, command: Command) -> ProofOnly<Bool>
    fails nothing {
  proved require look_alike(a, b), not ends_the_game(a.field.playground, command)
  proved require if a.kick_asked(command) is some(kick) {
    a.field.playground.level.has(kick.square) and a.field.practice(kick) == b.field.practice(kick)
  }

  claim result

  first = a.answer(command)
  second = b.answer(command)
  proof_only(first == second and look_alike(a, b))
}

// This adds that a hint doesn't depend on how many were asked for before, so asking again tells the
// player nothing more. The proof above only compares games that have had as many hints.
pub proof fn hints_ignore_the_secrets(a: Game, b: Game) {
  require a.field.playground == b.field.playground, a.reports == b.reports, a.notes == b.notes

  claim a.hint() == b.hint()
}

// Following a kick prints and does just what typing the new kick would.
pub fn following_is_typing(
  edit a: Game,
  edit b: Game,
  number: KickNumber,
  kick: Ball,
) -> ProofOnly<Bool> fails nothing {
  proved require identical(a, b), a.kick_asked(:follow(number)) == kick

  claim result

  followed = a.answer(:follow(number))
  typed = b.answer(:kick(kick))
  proof_only(followed == typed and identical(a, b))
}

// When one of a game's kicks clashes, at least one of the listed notes really is wrong.
pub proof fn clashes_list_a_wrong_note(game: Game, report: Report) {
  require game.reports.has(report)

  claim if Replay(game.field.playground, game.notes, report) returns replay
      and replay.verdict is :clashes(suspects) {
    any (edge, link) in suspects {
      game.notes.links[edge] == link and game.field.secrets().joins.links[edge] != link
    }
  }
}
