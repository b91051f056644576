// Reads a line that the player typed.
import ./grid { Ball, Edge, Heading, Level, Square }
import ./joins { Link, Twist }
import ./names
import ./playground { KickNumber }

pub type Command =
  | kick(Ball)
  | follow(KickNumber)
  | join(Edge, Link)
  | unjoin(Edge)
  | replay(KickNumber)
  | check
  | plan(Ball)
  | shoot(Ball)
  | hint
  | map
  | help
  | quit

// A line that can't be played. It costs the player nothing.
pub data Mistake { advice: Text }

// The parser refuses what isn't a number, and the game refuses the number of a kick that wasn't
// taken.
pub fn bad_kick_number(verb: Str) -> Mistake {
  Mistake { advice: "Give the number of a kick that you've taken, as in: {verb} 1" }
}

// Every square and edge that the command names is on this level's playground.
pub spec fn Command.fits(self, level: Level) -> Bool {
  match self {
    :kick(kick) | :plan(kick) | :shoot(kick) => level.has(kick.square)
    :join(edge, link) =>
      edge != link.partner and edge < level.edge_count() and link.partner < level.edge_count()
    :unjoin(edge) => edge < level.edge_count()
    :follow(_) | :replay(_) | :check | :hint | :map | :help | :quit => true
  }
}

pub fn parse(level: Level, line: Str) -> Command {
  claim if succeeds { result.fits(level) }

  lower = line.lower_ascii()
  match lower.words().list() {
    ["kick", square, heading] => :kick(parse_kick(level, square, heading))
    ["follow", digits] if digits.parse_digits(10) is some(number) => :follow(number)
    ["join", first, second] => parse_join(level, first, second, "plain")
    ["join", first, second, twist] => parse_join(level, first, second, twist)
    ["unjoin", edge] => :unjoin(parse_edge(level, edge))
    ["replay", digits] if digits.parse_digits(10) is some(number) => :replay(number)
    ["check"] => :check
    ["plan", square, heading] => :plan(parse_kick(level, square, heading))
    ["shoot", square, heading] => :shoot(parse_kick(level, square, heading))
    ["hint"] => :hint
    ["map"] => :map
    ["help"] => :help
    ["quit"] => :quit
    [verb, ..] if verb is "kick" | "plan" | "shoot" => {
      fail Mistake { advice: "Give a square and a direction, as in: {verb} c3 ne" }
    }
    [verb, ..] if verb is "follow" | "replay" => fail bad_kick_number(verb)
    ["join", ..] => fail Mistake { advice: "Give two edges, as in: join red blue mirrored" }
    ["unjoin", ..] => fail Mistake { advice: "Give one edge, as in: unjoin red" }
    else => fail Mistake { advice: "I don't know that command. Type help to see them all." }
  }
}

fn parse_kick(level: Level, square_name: Str, heading_name: Str) -> Ball {
  square = level.squares().first_where(square => names.square(square) == square_name) else {
    last = Square { column: level.columns - 1, row: level.rows - 1 }
    fail Mistake { advice: "The squares go from a1 to {names.square(last)}." }
  }

  heading = Heading.from_name(heading_name)
    else fail Mistake { advice: "The directions are n, ne, e, se, s, sw, w and nw. North is up." }

  Ball { square, heading }
}

fn parse_join(level: Level, first: Str, second: Str, twist_name: Str) -> Command {
  edge = parse_edge(level, first)
  partner = parse_edge(level, second)
  if edge == partner {
    fail Mistake { advice: "An edge is never joined to itself." }
  }

  twist = Twist.from_name(twist_name) else fail Mistake { advice: "A join is plain or mirrored." }
  :join(edge, Link { partner, twist })
}

fn parse_edge(level: Level, name: Str) -> Edge {
  colors = List.filled_by(level.edge_count(), edge => names.edge(edge))
  colors.find_where(color => color == name)
    else fail Mistake { advice: "The edges are {colors.join(", ")}." }
}
