// What the player calls things.
import ./grid { Ball, Edge, Square }
import ./playground { Child }

// Each edge is painted its own color.
const colors: List<Text> = [
  "red", "blue", "green", "gold", "pink", "teal", "plum", "lime", "rust", "navy",
]

pub fn edge(edge: Edge) -> Text { colors[edge] }

pub fn column(column: Int) -> Text { "{Char(u8(Int('a') + column))}" }

pub fn square(square: Square) -> Text { "{column(square.column)}{square.row + 1}" }

pub fn kick(kick: Ball) -> Text { "{square(kick.square)} {kick.heading.name}" }

// A defender's name is in capitals.
pub fn child(child: Child) -> Text {
  name = child.name.name
  if child.is_defender { name.upper_ascii() } else { name[..1].upper_ascii() + name[1..] }
}
