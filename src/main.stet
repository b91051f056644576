// Football Without Edges: find out how a playground's edges are joined, and then score.
import cli
import ./drawing
import ./field { Field }
import ./grid { Level }

// Find out how a playground's edges are joined, and then score with one kick.
data Options {
  level: Level = :medium,  // the size of the playground
  field: u64?,             // play field N, and not a random one
}

Options is cli.Cli { level as "-l --level", field as "-f --field N" }

// Random fields get short numbers, which are easy to pass on.
const random_fields = 100_000

fn main() -> u8 {
  options = cli.read<Options>("football") catch e { return cli.report(e) }
  number = options.field else u64(Random.below(random_fields))
  field = Field.deal(options.level, number)
  Console.print(drawing.draw(field.playground, []))
  0
}
