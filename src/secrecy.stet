// Proves that the secret joins reach the player only through the practice kicks that they ask for.
// Nothing calls these functions. Each compares two games whose joins may differ.
part of game

// Everything but the field's secrets is the same.
spec fn look_alike(a: Game, b: Game) -> Bool {
  a.field.playground == b.field.playground and identical(Game { ..a, field: b.field }, b)
}

pub proof fn new_games_ignore_the_secrets(a: Field, b: Field) {
  require a.playground == b.playground

  claim look_alike(Game.new(a), Game.new(b))
}

// Two games that look the same to the player get the same hint, whatever their secret joins.
pub proof fn hints_ignore_the_secrets(a: Game, b: Game) {
  require a.field.playground == b.field.playground, a.reports == b.reports, a.notes == b.notes

  claim a.hint() == b.hint()
}

// Until the game ends, every command prints the same text in both games, and they still look alike
// afterward. So by induction, a whole game does, for as long as its practice kicks' reports agree.
pub fn answers_ignore_the_secrets(edit a: Game, edit b: Game, command: Command) -> ProofOnly<Bool>
    fails nothing {
  proved require look_alike(a, b), not ends_the_game(a.field.playground, command)
  proved require if a.kick_asked(command) is some(kick) {
    a.field.playground.level.has(kick.square) and a.field.practice(kick) == b.field.practice(kick)
  }

  claim result

  first = a.answer(command)
  second = b.answer(command)
  proof_only(first == second and look_alike(a, b))
}

// What the player reads after a command, whether it's played or refused.
fn Game.answer(edit self, command: Command) -> Text {
  @play(command) catch mistake { mistake.advice }
}
