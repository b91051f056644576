# Football Without Edges

A terminal puzzle. Each colored edge of the playground is secretly joined to another, sometimes with a mirror twist, so the ball never goes out. A practice kick tells you only which children the ball passes and where it stops. Work out the joins, and then score with one shot that wraps around the world.

    stet build
    tmp/main                           # a random medium field
    tmp/main --level small --field 1   # the levels are small, medium and large

It reads and prints whole lines, and needs a UTF-8 terminal that's 80 columns wide.

| Command | What it does |
|-|-|
| `kick c3 ne` | Takes a practice kick from any square, in one of eight directions. It rolls 9, 17 or 21 squares, by level. |
| `follow 2` | Takes a new practice kick from where kick 2 stopped, the way that the ball was rolling. If your kicks don't show yet which way that was, it says so and takes no kick. A different kick can settle that, but noting joins can't. |
| `join red blue`, `join red blue mirrored`, `unjoin red` | Keeps your notes on the joins. |
| `replay 2` | Rolls practice kick 2 again by your notes, and says whether it fits them, is open at an edge with no note, or clashes. |
| `check` | Gives that verdict for every kick, and lists any notes that no kick tests. |
| `plan c3 ne` | Draws a shot from any square, going by your notes. |
| `shoot f4 sw` | Takes your one shot, from a `( )` spot, and then draws its path and reveals the joins. |
| `hint` | Asks the coach, who corrects a note, gives a join or a shot that's certain, or suggests a kick. A hint about a note or a join names the kicks that show it. One that promises a goal warns you if `plan` won't show it. |
| `map`, `help`, `quit` | Shows the playground and your kicks, explains the rules, or gives up. |

Here is `shoot f4 sw` on small field 1. Matching numbers mark where the ball left and came back. Where a path meets itself you'll see `+` or `X`, or `*` on an edge.

                    red            blue
               a   b   c   d   e   f   g   h
             o═══════════2═══o═══1═══════════o
          1  ║NED  ·   ·  [G]  ↙  Fay  ·  Sue║
             ║               /               ║
          2  ║ ·   ·   ·   ↙   ·  ( ) ( )  · ║
     teal    ║           /                   ║  green
          3  ║ ·   ·   ↙  Ben  ·  OLI Cal  · ║
             ║       /                       ║
          4  ║IVY  ↙   ·  Max  ·  (↙) ( )  · ║
             o═══2═══════════o═══1═══════════o
                   pink            gold

The ending also lists the edges that each of your practice kicks really went through.

## What's proved
The joins and the ball:
- Every edge of a field has exactly one partner, which is another edge, and they agree on the twist. A step always leaves the ball on the playground.
- A kick of any length, retraced backward, returns to its start.
- No command changes the field or its joins, and a run deals just one field.
- A practice kick's report has exactly the children on the ball's path, in order, and the square where it stops.
- A shot always comes to an end, and its path is the ball's real one. It's a goal just when it reaches the goal, and it goes through no defender on the way. A miss has the reason that's given: a defender on its last square, or a full lap.

What you're told:
- Until the game ends, only your practice kicks' children and stops tell you about the joins. Everything else, even a replay, a check, a hint or a refusal, would read the same on any field with the same map and the same reports.
- `follow` never gives away a direction that your kicks haven't shown.
- The game keeps the reports of just the kicks that you asked for, and answers a kick with its report.
- When the coach rules out a note, gives a join or promises a goal, that's true of the real field.
- A plan says that the ball rolls into the goal just when it would by your notes. When the coach promises a goal, either your plan of that shot says so or the hint warns you that it won't, and never both.

Hints and replays, provided that the game gives them the right kicks and notes, which is only tested:
- When the coach says that no shot is sure to score, each one misses under some joins that fit your kicks.
- The kicks that the coach names are enough by themselves to rule out that note or to make that join certain. Without any one of them, the others aren't.
- A replay's ball goes by your notes. The kick fits just when your notes would have given its report. It's open just when it reaches an edge with no note, and its children so far begin the ones that you heard.
- When a kick clashes, the notes that are listed are yours, and at least one of them really is wrong.

Your moves:
- Only `quit` or a shot from a spot ends the game. A shot from elsewhere changes nothing.
- Only `join` and `unjoin` change your notes. Noting a join drops the earlier notes on its two edges, and `unjoin` drops the note on its edge. The rest are kept.
- `replay` and `check` change nothing, so they count as neither a kick nor a hint. A replay is refused just when its number isn't that of a kick that you've taken.
- A kick that you take by `follow` starts where the earlier one stopped, in the direction that the ball really had. It prints and does just what typing that kick would, and leaves your earlier kicks and your notes as they were.
- `follow` is refused just when its number isn't that of a kick that you've taken, or when two sets of joins fit your kicks and leave that ball rolling different ways. In that second case, it tells you to take a different kick and then follow the same number. A refusal changes nothing.
- A command that's accepted names only squares and edges of this playground.

Every field that's dealt:
- No shot scores through fewer than 2, 3 or 4 edges, by level. The field's answer goes through the fewest edges of any scoring shot, and through a mirrored join. A shot that ties with it needn't be mirrored (see NOTES.md).

None of these proofs says that each step of the ball lands on the right square, or that the other words and the pictures are right. Nor do they cover the opening screen, the ending (with its verdict on your shot), how long an answer takes, or a command that crashes.

## What's checked as it runs
- Every field has a scoring shot from one of its spots. That's checked each time a field is dealt, and it's proved that no field can be made without the check.

## What's only tested
- That a step lands where it should: on the next square, back off a post, or through a plain or mirrored join. Every step under every possible join is compared with a separate model.
- That `shoot` rolls your shot through the field's joins, that a plan's path and its reason for a miss go by your notes, and how far a practice kick rolls.
- That `hint` goes by your notes and all of your kicks.
- That `replay` and `check` use your notes and the right kick, which notes a clash lists, which notes no kick tests, and where a replay is said to end. These are compared with a model, on generated kicks and notes.
- That the coach picks its kicks by dropping spare ones from the newest back, which is compared with a model that does just that. A script gives a hint after 200 kicks on a large field 30 seconds, and its speed is otherwise only measured by hand.
- That there's a kick that settles a refused `follow`, which is tried for every first kick on one small field. Not every different kick will.
- How quickly `follow` answers. A script gives 100 of them 30 seconds, after 2,000 kicks on a large field.
- That dealing comes to an end, and that a number keeps dealing the same field. On each level, fields 0 to 599 and six larger ones are pinned.
- That only one or two shots score, and none is sure to score before you've practiced.
- That the coach's suggested kicks are useful, so that following the coach always leads to a goal.
- The drawing. Every edge's label is read off the map on each level, and every kick's path on six fields is compared with a model.
- The wording. In generated games, each report, wrap and shot's verdict, and the edges that each practice kick went through, are checked against the joins that the ending prints. Hints and the other messages are checked by examples.
- That a line is read as the command that you meant, that the opening screen shows only the help and the map, and the exit codes.
