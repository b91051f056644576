// What several modules' tests share. First comes a small field, which is easy to follow by hand.
// Defenders are in capitals.
//
//       a   b   c   d   e   f   g   h
//   1   .   .   .   .   .   .   .   .
//   2  ( ) Ann  .   .  TOM  .  Ben  .
//   3   .   .   .  KIM [G]  .   .   .
//   4   .  ( )  .   .   .   .   .   .
import ./grid { Ball, Heading, Level, Square }
import ./joins { Joins, Link }
import ./playground { Child, Playground, Report }

pub const ann = Child { name: :ann, square: Square { column: 1, row: 1 }, is_defender: false }
pub const ben = Child { name: :ben, square: Square { column: 6, row: 1 }, is_defender: false }
pub const tom = Child { name: :tom, square: Square { column: 4, row: 1 }, is_defender: true }
pub const kim = Child { name: :kim, square: Square { column: 3, row: 2 }, is_defender: true }

pub fn yard() -> Playground {
  Playground {
    level: :small,
    goal: Square { column: 4, row: 2 },
    spots: [Square { column: 0, row: 1 }, Square { column: 1, row: 3 }],
    children: [ann, ben, tom, kim],
  }
}

// The top wraps to the bottom, and the sides are joined with a twist, as on a Klein bottle.
pub fn klein_bottle() -> Joins {
  var joins = Joins.empty(:small)
  joins.join(0, Link { partner: 4, twist: :plain })
  joins.join(1, Link { partner: 3, twist: :plain })
  joins.join(2, Link { partner: 5, twist: :mirrored })
  joins
}

// The report of a practice kick on that field.
pub fn heard(kick: Ball) -> Report {
  yard().practice(klein_bottle(), kick) else panic("the joins are complete")
}

// A kick for a test to generate, which suits any level.
pub data AnyKick { square: u8, heading: Heading }

pub fn AnyKick.on(self, level: Level) -> Ball {
  squares = level.squares()
  Ball { square: squares[@square % squares.size], heading: @heading }
}

pub type AnyKicks = List<AnyKick> where it.size <= 8

// How the ending shows f4 sw on small field 1, where many of the whole games are played.
pub const small_1_scoring_shot = """
                  red            blue
             a   b   c   d   e   f   g   h
           o═══════════2═══o═══1═══════════o
        1  ║NED  ·   ·  [G]  ↙  Fay  ·  Sue║
           ║               /               ║
        2  ║ ·   ·   ·   ↙   ·  ( ) ( )  · ║
   teal    ║           /                   ║  green
        3  ║ ·   ·   ↙  Ben  ·  OLI Cal  · ║
           ║       /                       ║
        4  ║IVY  ↙   ·  Max  ·  (↙) ( )  · ║
           o═══2═══════════o═══1═══════════o
                 pink            gold
    1  out by gold from f4, in by blue at e1 sw
    2  out by pink from b4, in by red at d1 se (mirrored)
  """
