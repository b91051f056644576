import ./field { Field }
import ./grid { ball }
import ./samples { klein_bottle, yard }

test "a path shows its headings, and numbers both ends of each wrap" {
  shot = yard().shoot(klein_bottle(), ball(0, 1, :w))
  expect draw(yard(), shot.path) == """
                    red            blue
               a   b   c   d   e   f   g   h
             o═══════════════o═══════════════o
          1  ║ ·   ·   ·   ·   ·   ·   ·   · ║
             ║                               ║
          2  1(←) Ann  ·   ·  TOM  ·  Ben  · ║
     teal    ║                               ║  green
          3  ║ ·   ·   ·  KIM [G]──←───←───← 1
             ║                               ║
          4  ║ ·  ( )  ·   ·   ·   ·   ·   · ║
             o═══════════════o═══════════════o
                   pink            gold
    """
}

test "any shot fits in 80 columns, and hides no child" (level: Level, number: u64, at: u8) {
  field = Field.deal(level, number)
  playground = field.playground
  shot = playground.shoot(field.secrets().joins, playground.shots()[at % 32])
  picture = draw(playground, shot.path)
  expect picture.lines().all(line => line.char_count() <= 80)
  expect playground.children.all(child => picture.contains(names.child(child)))
  for edge in 0..level.edge_count() { expect picture.contains(names.edge(edge)) }
}
