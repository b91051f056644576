# Football Without Edges

A terminal puzzle. Each colored edge of the playground is secretly joined to another, sometimes with a mirror twist, so the ball never goes out. A practice kick tells you only which children the ball passes and where it stops. Work out the joins, and then score with one shot that wraps around the world.

    stet build
    tmp/main                           # a random medium field
    tmp/main --level small --field 1   # the levels are small, medium and large

It reads and prints whole lines, and needs a UTF-8 terminal that's 80 columns wide.

| Command | What it does |
|-|-|
| `kick c3 ne` | Takes a practice kick from any square, in one of eight directions. It rolls 9, 17 or 21 squares, by level. |
| `join red blue`, `join red blue mirrored`, `unjoin red` | Keeps your notes on the joins. |
| `plan c3 ne` | Draws a shot from any square, going by your notes. |
| `shoot f4 sw` | Takes your one shot, from a `( )` spot, and then draws its path and reveals the joins. |
| `hint` | Asks the coach, who corrects a note, gives a join or a shot that's certain, or suggests a kick. |
| `map`, `help`, `quit` | Shows the playground and your kicks, explains the rules, or gives up. |

Here is `shoot f4 sw` on small field 1. Matching numbers mark where the ball left and came back. Where a path meets itself you'll see `+` or `X`, or `*` on an edge.

                    red            blue
               a   b   c   d   e   f   g   h
             o═══════════2═══o═══1═══════════o
          1  ║NED  ·   ·  [G]  ↙  Fay  ·  Sue║
             ║               /               ║
          2  ║ ·   ·   ·   ↙   ·  ( ) ( )  · ║
     teal    ║           /                   ║  green
          3  ║ ·   ·   ↙  Ben  ·  OLI Cal  · ║
             ║       /                       ║
          4  ║IVY  ↙   ·  Max  ·  (↙) ( )  · ║
             o═══2═══════════o═══1═══════════o
                   pink            gold

## What's proved
- Every edge of a field has exactly one partner, which is another edge, and they agree on the twist. A step always leaves the ball on the playground.
- A kick of any length, retraced backward, returns to its start.
- No command changes the field or its joins, and none that leaves the game running takes the joins out of the field.
- A practice kick's report has exactly the children on the ball's path, in order, and the square where it stops.
- A shot's path is the ball's real one. It's a goal just when it reaches the goal, and it goes through no defender on the way.
- Two games with the same playground, reports and notes get the same hint, whatever their joins. When the coach rules out a note, gives a join or promises a goal, that's true of the real field.

## What's checked as it runs
- Every field has a scoring shot from one of its spots. That's checked each time a field is dealt, and it's proved that no field can be made without the check.

## What's only tested
- That a step through a plain or mirrored join lands where it should. Every step through every possible join is compared with a separate model.
- That dealing a field and rolling a shot come to an end.
- That only one or two shots score, each by wrapping, and none is sure to score before you've practiced.
- That the coach's suggested kicks are useful, so that following the coach always leads to a goal.
- Reading commands, the drawing, and all of the wording.
