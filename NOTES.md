# Notes

## Open questions about the spec
None.

## Rules that must always hold
1. Every edge has exactly one partner, which isn't itself, and both agree on the twist. So the ball never goes out.
2. A kick retraced backward returns to its start.
3. The joins stay the same from my first practice kick to the reveal.
4. A practice kick tells me only which children the ball passed, in order, and where it stopped, and that's the truth.
5. A hint uses only what my practice kicks have shown, and never tells me something false.
6. Every field has a scoring shot, and no shot scores without wrapping around the world.
7. A replay or a check uses only my notes and what I've heard.
8. When a kick clashes, at least one of the listed notes really is wrong.
9. The kicks that the coach names are enough by themselves to show what the coach says, and none is spare.
10. A kick that I take by `follow` starts where the earlier one stopped, and its report is the one that I'd get by typing that kick myself.
11. Following a kick leaves my earlier kicks and my notes as they were.
12. When the coach promises a goal, either my plan of that shot reaches the goal or the hint tells me that it won't, and never both.
13. That warning, and the advice after a refused `follow`, tell me nothing that my own kicks and notes haven't shown.

## Other rules
- A practice kick names a child each time the ball gets to their square, including the last square and a bounce off a post, but not for standing where the kick starts. It rolls past defenders, and the goal isn't mentioned.
- Practice kicks are unlimited.
- `follow N` takes a new practice kick from where kick N stopped, in the direction that the ball was then rolling. After an edge or a post, that's the direction it came away in. N may be any kick that's been taken, and the notes play no part. From then on, the new kick is treated as if it had been typed in full.
- `follow N` is refused, at no cost, while the kicks so far leave more than one direction possible. Like the coach, it goes by all of the kicks and nothing else, so a later kick can settle it. The refusal's second line says that notes won't, and to take a different kick and try again. Both lines give N without leading zeros. A bad number gets one line.
- A post stands where two edges meet, and a ball that hits it bounces straight back.
- The goal alone wins. The player's notes are only marked right or wrong at the end.
- Only defenders stop a shot. One that meets neither a defender nor the goal misses when it's back at its start, on the same heading.
- A scoring shot goes through at least 2, 3 or 4 edges, by level, and the shortest one goes through a mirrored join. The shortest is the one through the fewest edges, which the game names after a miss. Another shot that ties with it needn't be mirrored (small 508, `shoot e3 ne`), and a lucky shot may score without the right twists (small 14, `e2 nw`).
- The same level and number always give the same field.
- Noting a join drops any earlier notes on its two edges.
- A replay rolls a practice kick by the notes, past defenders and the goal, for a practice kick's distance or until an edge with no note. It *fits* if it rolls the whole distance, with the children and the stop that were heard. It's *open* if it reaches an edge with no note, and its children so far begin the list that was heard. Otherwise it *clashes*.
- A clash lists the notes that the ball went through before it first reached a child out of turn, or all that it went through if it reached none. A child after the last one that was heard is out of turn. Lists of notes give each once, in the order of "Your joins".
- `replay` and `follow` each take one number, in digits, of a kick that's been taken. So `replay 01` is kick 1, and `replay +1` is refused.
- `check` gives every kick's verdict, and then any notes that no replay goes through, even after its clash. Before any kick it only says that there's none. Neither it nor `replay` changes anything, or counts as a kick or a hint.
- The coach goes by the kicks alone, and not by the promise that every field has a scoring shot.
- A hint that promises a goal has a second line if `plan` of that shot, by the notes as they are then, would reach an edge with no note, meet a defender or go all the way around. It's still one hint. The notes play no part in which shot is promised, even if two are sure and a plan would show only the other.
- The coach names the kicks behind a ruled-out note or a certain join. They're picked by going from the newest to the oldest, and dropping each one if those still left show the same thing without it. That mustn't make a hint noticeably slower, even after 200 kicks on a large field.
- After the joins, and before any tally, the ending lists the edges that each practice kick really left and came back by, if there were any kicks.
- A line that can't be played, such as a shot from the wrong square, costs nothing. Case and blank lines are ignored.
- After a shot, the player's kicks and hints are counted beside the kicks that the coach would need to be sure of a goal.
- If the input ends first, the program stops without revealing anything. It exits with 0 whether or not the player scored, and with 2 for a wrong option or input that can't be read.
