# Football Without Edges

This is a puzzle for the terminal. Each colored edge of a playground is secretly joined to another, so a ball that rolls out by one comes back in by its partner. You take practice kicks, and hear only which children the ball passes and where it stops. From that you work out the joins, and then you have one shot to score by wrapping the ball around the world.

    stet build
    tmp/main                           # a random medium field
    tmp/main --level small --field 1   # the levels are small, medium and large

The game reads and prints whole lines, and needs a UTF-8 terminal that's 80 columns wide.

## A short game
Small field 1 opens with the help and this map. Below, you type what follows each `>`.

```
                red            blue
           a   b   c   d   e   f   g   h
         o═══════════════o═══════════════o
      1  ║NED  ·   ·  [G]  ·  Fay  ·  Sue║
         ║                               ║
      2  ║ ·   ·   ·   ·   ·  ( ) ( )  · ║
 teal    ║                               ║  green
      3  ║ ·   ·   ·  Ben  ·  OLI Cal  · ║
         ║                               ║
      4  ║IVY  ·   ·  Max  ·  ( ) ( )  · ║
         o═══════════════o═══════════════o
               pink            gold
[G] goal   ( ) shooting spot   o post   Defenders' names are in CAPITALS.
```

Start by kicking the ball south from f4, over the gold edge.

```
> kick f4 s
Kick 1, f4 s: passes Fay, OLI, Fay, OLI, Fay, and stops at f1.
```

The children show where the ball came back. Fay stands at f1 and OLI at f3, so it came in by the blue edge and rolled down column f again. That means gold is joined to blue.

Now look at where along each edge it crossed. A ball that rolls south has east on its left. This one left by the third square from the post on its left, and came back by the third square from the post on its left. A join like that is *plain*. Note it, and try the pink edge.

```
> join gold blue
Your joins: blue and gold, plain.
> kick a4 s
Kick 2, a4 s: passes Ben, Max, NED, IVY, and stops at d1.
```

Ben and Max are in column d, so the ball came in by red, at d1. It left beside the post on its right, but came back beside the post on its left. A join that swaps left and right like this is *mirrored*, and it swaps the slant of a diagonal kick too. Note that, check your notes against your kicks, and ask the coach for a shot.

```
> join pink red mirrored
Your joins: red and pink, mirrored; blue and gold, plain.
> check
Kick 1 fits your joins.
Kick 2 fits your joins.
> hint
Coach: You've heard enough to be sure of a goal. Try: shoot f4 sw
> shoot f4 sw
                red            blue
           a   b   c   d   e   f   g   h
         o═══════════2═══o═══1═══════════o
      1  ║NED  ·   ·  [G]  ↙  Fay  ·  Sue║
         ║               /               ║
      2  ║ ·   ·   ·   ↙   ·  ( ) ( )  · ║
 teal    ║           /                   ║  green
      3  ║ ·   ·   ↙  Ben  ·  OLI Cal  · ║
         ║       /                       ║
      4  ║IVY  ↙   ·  Max  ·  (↙) ( )  · ║
         o═══2═══════════o═══1═══════════o
               pink            gold
  1  out by gold from f4, in by blue at e1 sw
  2  out by pink from b4, in by red at d1 se (mirrored)

GOAL! The ball wraps around the world 2 times, and rolls in.

The joins were:
  red and pink, mirrored     (you had it)
  blue and gold, plain       (you had it)
  green and teal, mirrored   (not noted)

Your practice kicks went through:
  Kick 1, f4 s: gold to blue, gold to blue, gold to blue
  Kick 2, a4 s: pink to red, pink to red, pink to red

You used 2 practice kicks and 1 hint. The coach needs 2 kicks here.
```

## Commands
| Command | What it does |
|-|-|
| `kick c3 ne` | Takes a practice kick from any square, in one of eight directions. It rolls 9, 17 or 21 squares, by level. |
| `follow 2` | Takes a new practice kick from where kick 2 stopped, the way that the ball was rolling. If all of your kicks together don't show yet which way that was, it takes no kick, and tells you that a different kick can settle it but noting joins can't. |
| `join red blue`, `join red blue mirrored`, `unjoin red` | Keeps your notes on the joins. |
| `replay 2` | Rolls practice kick 2 again by your notes, and says whether it fits them, is open at an edge with no note, or clashes. |
| `check` | Gives that verdict for every kick, and then lists any notes that no kick tests. |
| `plan c3 ne` | Draws a shot from any square, going by your notes. |
| `shoot f4 sw` | Takes your one shot, from a `( )` spot, and then draws its path and reveals the joins. The ball rolls until it scores, meets a defender or has gone all the way around. |
| `hint` | Asks the coach, who corrects a note, gives a join or a shot that's certain, or suggests a kick. A hint about a note or a join names the kicks that show it. |
| `map`, `help`, `quit` | Shows the playground and your kicks, explains the rules, or gives up. |

In a drawing, matching numbers mark where the ball left and came back. Where a path meets itself you'll see `+` or `X`, or `*` on an edge.

## What's proved
These are the promises of SPEC.md.
- Every edge has exactly one partner, which is another edge with the same twist, and the ball never goes out.
- A kick of any length, retraced backward, returns to its start.
- The joins stay fixed. A run deals one field, and no command changes it.
- Hints use only what your practice kicks have shown. Until the game ends, every answer would read the same on any field with the same map and the same reports.
- Every field has a scoring shot. That's checked each time a field is dealt, and what's proved is that no field can be made without the check.

These rules are proved too.
- A report has exactly the children on the ball's path, in order, and the square where it stops. The game keeps the reports of just the kicks that you asked for.
- A shot always ends, passes through no defender, and scores just when it reaches the goal. None scores through fewer than 2, 3 or 4 edges, by level. The field's answer is one of the shortest, and goes through a mirrored join.
- `follow` does just what typing the new kick would, with the direction that the ball really had. It refuses a kick that you've taken only while that direction is in doubt, and then says what to try.
- When the coach rules out a note, gives a join or promises a goal, that's true of the real field. A plan shows a goal just when the shot scores by your notes, and a promise has a warning just when its plan doesn't.
- Only `join` and `unjoin` change your notes, and only those on the edges that you name. Only `quit` or a shot from a spot ends the game. A replay, a check or a refused command changes nothing.

The next two hold provided that the game hands over the right kicks and notes, which is only tested.
- The kicks that the coach names are enough to show what the coach says, and none is spare. When the coach says that no shot is sure, each one misses under some joins that fit your kicks.
- A replay goes by your notes, and fits, is open or clashes just as NOTES.md says. A clash lists only your notes, and at least one of them really is wrong.

No proof says that each step of the ball lands on the right square, or that the pictures and the rest of the words are right. Nor do the proofs cover the opening screen, the ending (with its verdict on your shot), how long an answer takes, or a command that crashes.

## What's only tested
- Separate models check every step of the ball under every possible join, and every kick's drawing on six fields. On generated kicks, they check the words of reports, replays, checks and endings, and which kicks the coach picks. That covers how far a practice kick rolls, and that `shoot` goes by the field's real joins.
- Generated fields check that dealing ends, that only one or two shots score, and that doing what the coach says leads to a goal. On 300 small fields, no shot is sure to score before you've practiced.
- On each level, fields 0 to 599 and six larger ones are pinned, so that their numbers keep dealing them.
- On one small field, some kick settles each first kick that can't be followed at once. Not every different kick will.
- Examples check how lines and options are read, a plan's path and its reason for a miss, the opening screen, the other messages, and exit codes 0 and 2.
- On a large field, a script allows 30 seconds for a hint after 200 kicks, and as long for 100 follows after 2,000 kicks. Otherwise, speed is only measured by hand.

## Working on it
Start at `Game.play` in src/game.stet, which answers each command and has the claims about it. NOTES.md has the rules that a change must keep.

A module's tests are beside it, and each command's are in src/play. For example, follow.tests has the examples and the model of `follow`, and follow_games.tests has its whole games. To check everything, run `stet prove --thorough`, and then `stet test --thorough --scripts`.
