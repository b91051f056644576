# Notes

## Open questions about the spec
None.

## Rules that must always hold
1. Every edge has exactly one partner, which isn't itself, and both agree on the twist. So the ball never goes out.
2. A kick retraced backward returns to its start.
3. The joins stay the same from my first practice kick to the reveal.
4. A practice kick tells me only which children the ball passed, in order, and where it stopped. Until the game ends, every other answer uses only those reports, the map and my notes. No report or hint tells me something false.
5. Every field has a scoring shot, and no shot scores without wrapping around the world.
6. When a kick clashes, at least one of the listed notes really is wrong.
7. The kicks that the coach names are enough by themselves to show what the coach says, and none is spare.
8. A kick that I take by `follow` starts where the earlier one stopped, and its report is the one that I'd get by typing that kick myself. My earlier kicks and my notes stay as they were.
9. When the coach promises a goal, either my plan of that shot, by my notes as they are then, reaches the goal, or a second line of the same hint tells me that it won't, and never both.

## Other rules
Kicks and shots:
- A practice kick names a child each time the ball gets to their square, including the last square and a bounce off a post, but not for standing where the kick starts. It rolls past defenders, and the goal isn't mentioned.
- Practice kicks are unlimited.
- A post stands where two edges meet, and a ball that hits it bounces straight back.
- A ball that stops just after an edge or a post was rolling in the direction that it came away in.
- A kick's number is typed in digits, and may be that of any kick that's been taken. So `01` is kick 1, and is printed as 1, while `+1` is refused. A bad number gets one line of advice.
- A shot has gone all the way around when it's back at its start, on the same heading.

Fields:
- The same level and number always give the same field.
- A field's answer, which the game names after a miss, is a scoring shot through the fewest edges. Another shot that ties with it needn't go through a mirrored join (small 508, `shoot e3 ne`), and a lucky shot may score without the right twists (small 14, `e2 nw`).

The player's notes:
- Noting a join drops any earlier notes on its two edges.
- A replay rolls past defenders and the goal, for a practice kick's distance or until an edge with no note. It *fits* if it rolls the whole distance, with the children and the stop that were heard. It's *open* if it reaches an edge with no note, and its children so far begin the list that was heard. Otherwise it *clashes*.
- A clash lists the notes that the ball went through before it first reached a child out of turn, or all that it went through if it reached none. A child after the last one that was heard is out of turn. Lists of notes give each once, in the order of "Your joins".
- For `check`, a note is tested if any replay goes through it, even after its clash. Before any kick, `check` only says that there's none.

The coach:
- The coach goes by the kicks alone, and not by the promise that every field has a scoring shot. The notes play no part in which shot is promised, even if two are sure and a plan would show only the other.
- The kicks that a hint names are picked by going from the newest to the oldest, and dropping each one if those still left show the same thing without it. That mustn't make a hint noticeably slower, even after 200 kicks on a large field.

The ending:
- The goal alone wins. The player's notes are only marked right or wrong.
- After the joins, the ending lists the edges that each practice kick really left and came back by, if there were any kicks. After a shot, it then counts the player's kicks and hints, beside the kicks that the coach would need to be sure of a goal.

Input and exit codes:
- A line that can't be played, such as a shot from the wrong square, costs nothing. Case and blank lines are ignored.
- If the input ends first, the program stops without revealing anything.
- It exits with 0 whether or not the player scored, with 2 for a wrong option or input that can't be read, and with 101 for output that can't be written. A closed pipe, as after `| head`, ends it quietly with 141.
