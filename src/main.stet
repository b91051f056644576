// Football Without Edges: find out how a playground's edges are joined, and then score.
import ./grid { Level }

fn main() {
  for level in Level.all { Console.print("{level.name}: {level.edge_count()} edges") }
}
