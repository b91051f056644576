// Reads a line that the player typed.
import ./grid { Ball, Heading, Level, Square }
import ./names

pub type Command = kick(Ball) | shoot(Ball) | map | help | quit

// A line that can't be played. It costs the player nothing.
pub data Mistake { advice: Text }

// Every square in the result is on this level's playground.
pub fn parse(level: Level, line: Str) -> Command {
  lower = line.lower_ascii()
  match lower.words().list() {
    ["kick", square, heading] => :kick(parse_kick(level, square, heading))
    ["shoot", square, heading] => :shoot(parse_kick(level, square, heading))
    ["map"] => :map
    ["help"] => :help
    ["quit"] => :quit
    [verb, ..] if verb is "kick" | "shoot" => {
      fail Mistake { advice: "Give a square and a direction, as in: {verb} c3 ne" }
    }
    else => fail Mistake { advice: "I don't know that command. Type help to see them all." }
  }
}

fn parse_kick(level: Level, square_name: Str, heading_name: Str) -> Ball {
  square = level.squares().first_where(square => names.square(square) == square_name) else {
    last = Square { column: level.columns - 1, row: level.rows - 1 }
    fail Mistake { advice: "The squares go from a1 to {names.square(last)}." }
  }

  heading = Heading.from_name(heading_name)
    else fail Mistake { advice: "The directions are n, ne, e, se, s, sw, w and nw. North is up." }

  Ball { square, heading }
}
