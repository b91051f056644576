// Football Without Edges: find out how a playground's edges are joined, and then score.
import cli
import io
import system
import ./command
import ./field { Field }
import ./game { Game }
import ./grid { Level }
import ./narration

// Find out how a playground's edges are joined, and then score with one kick.
data Options {
  level: Level = :medium,  // the size of the playground
  field: u64?,             // play field N, and not a random one
}

Options is cli.Cli { level as "-l --level", field as "-f --field N" }

// Random fields get short numbers, which are easy to pass on.
const random_fields = 100_000

const prompt = "\nYour move:"

// A run is one game on one field, whose secrets are only reached by playing a command.
claim never uses Field.secrets except [Game.play]
claim never uses Field.practice except [Game.play]
claim before Field.deal(_, _) { Field.deal never called }
claim before Game.new(_) { Game.new never called }

// Only the command that the parser has just returned is played.
claim before Game.play(_, played) { last command.parse returned parsed and played == parsed }

// Plays until the game or the input ends.
fn run(edit game: Game, level: Level) {
  // Apart from the prompt, all that's printed is an answer from the game or the parser.
  claim before Console.print(text) {
    text == prompt
      or any Game.play returned answer { text == answer }
      or any Game.play failed mistake { text == mistake.advice }
      or any command.parse failed mistake { text == mistake.advice }
  }

  is_typed = Terminal.is_terminal(:input)
  while not game.is_over {
    if is_typed { Console.print(prompt) }
    bytes = io.read_stdin_line(system.no_limit) else return
    line = bytes.utf8_lossy()
    if line.is_blank() { continue }
    Console.print(game.play(command.parse(level, line)) catch mistake { mistake.advice })
  }
}

fn main() -> u8 {
  options = cli.read<Options>("football") catch e { return cli.report(e) }
  level = options.level
  number = options.field else u64(Random.below(random_fields))
  var game = Game.new(Field.deal(level, number))

  Console.print("FOOTBALL WITHOUT EDGES: {level.name} field {number}\n")
  Console.print("{narration.help(level)}\n\n{game.map()}")
  run(edit game, level) catch e { return io.report(2, "football: {e}") }
  0
}
