// Helpers for the tests of each command, which are in play/ and can't see a Game's private fields.
import ./grid { ball }
import ./samples { klein_bottle, yard }

// A new game on the field of samples.tests.
pub fn sample_game() -> Game {
  Game.new(Field.of(yard(), klein_bottle(), ball(0, 1, :w)) else panic("that shot scores"))
}

// What the player reads after typing this line.
pub fn say(edit game: Game, line: Str) -> Text {
  game.answer(command.parse(game.field.playground.level, line)) catch mistyped { mistyped.advice }
}

pub fn field_of(game: Game) -> read Field { game.field }

pub fn reports_of(game: Game) -> [Report] { game.reports }

pub fn notes_of(game: Game) -> Joins { game.notes }

pub fn with_another_hint(game: Game) -> Game { Game { ..game, hints: game.hints + 1 } }
