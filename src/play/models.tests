// The parts of the slow models that several commands' tests share. They're kept apart from the code
// that they check, however alike they look, so that one slip can't change both.
import ../grid { Ball, Level }
import ../joins { Joins, Link }
import ../names
import ../playground { Playground }

pub table expected_roll(level: Level) -> Int {
  :small  => 9
  :medium => 17
  :large  => 21
}

pub fn child_on(playground: Playground, ball: Ball) -> Text? {
  child = try playground.children.first_where(child => child.square == ball.square)
  names.child(child)
}

// A model of the lines under a drawn path. It finds the edge that the ball comes in by from where
// the ball then is, and not from the joins.
pub fn expected_wraps(joins: Joins, path: [Ball]) -> List<Text> {
  var lines = List<Text>()
  for at in 1..path.size {
    :edge(exit) = joins.level.ahead(path[at - 1]) else continue
    :edge(entry) = joins.level.ahead(path[at].reversed()) else panic("it came in by an edge")
    is_plain = joins.links[exit.edge] == Link { partner: entry.edge, twist: :plain }
    out = "out by {names.edge(exit.edge)} from {names.square(path[at - 1].square)}"
    back = "in by {names.edge(entry.edge)} at {names.kick(path[at])}"
    lines.push("{lines.size + 1}  {out}, {back}{if is_plain { "" } else { " (mirrored)" }}")
  }

  lines
}

pub fn listed_wraps(text: Str) -> List<Text> {
  text.lines().filter(line => line.contains("out by")).map(line => "{line.trim()}")
}
