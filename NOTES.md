# Notes

## Open questions about the spec
- **If two scoring shots tie as the shortest, must both go through a mirrored join?** Shots are compared by the edges that they go through, and on a tie only the one that the game names as its answer has to. On 635 of the 300,000 fields that can come up at random, the other has no mirrored join, and on 260 of those it also rolls fewer squares (small 508, `shoot e3 ne`). Rejecting those fields would make their numbers deal other ones, so they stay.
- **Must a field punish a player who ignores the twists, or guesses?** On about 1 field in 7, the answer goes through a mirrored join but would also score if every join were plain (small 14, `e2 nw`). On a few, it scores under as many as half of all possible joins (small 164, `b1 w`). These stay too, for the same reason.
- **May the coach use the promise that every field has a scoring shot?** Here it uses the kicks alone, so it can say "No shot is sure to score yet", and count another kick, when a player who trusts that promise is already sure. On small 15, `kick e1 n` leaves one twist unknown, and only one choice of it lets any shot score. Following the coach, that comes up on about 1 small field in 7.
- **What happens where two edges meet?** A ball that hits that exact point has no single partner to go to. Here a post stands there, and the ball bounces straight back, which keeps every kick retraceable.
- **Are practice kicks limited?** The spec gives no limit, so there's none.
- **Does the player have to name the joins to win?** Here the goal alone wins. The joins that the player noted are marked right or wrong at the end.

## Rules that must always hold
1. Every edge has exactly one partner, which isn't itself, and both agree on the twist. So the ball never goes out.
2. A kick retraced backward returns to its start.
3. The joins stay the same from my first practice kick to the reveal.
4. A practice kick tells me only which children the ball passed, in order, and where it stopped, and that's the truth.
5. A hint uses only what my practice kicks have shown, and never tells me something false.
6. Every field has a scoring shot, and no shot scores without wrapping around the world.

## Other rules
- A practice kick names a child each time the ball gets to their square, including the last square and a bounce off a post, but not for standing where the kick starts. It rolls past defenders, and the goal isn't mentioned.
- Only defenders stop a shot. One that meets neither a defender nor the goal misses when it's back at its start, on the same heading.
- A scoring shot goes through at least 2, 3 or 4 edges, by level, and the shortest one goes through a mirrored join. The shortest is the one through the fewest edges, which the game names after a miss (for ties, see above).
- The same level and number always give the same field.
- Noting a join drops any earlier notes on its two edges.
- A line that can't be played, such as a shot from the wrong square, costs nothing. Case and blank lines are ignored.
- After a shot, the player's kicks and hints are counted beside the kicks that the coach would need to be sure of a goal.
- If the input ends first, the program stops without revealing anything. It exits with 0 whether or not the player scored, and with 2 for a wrong option or input that can't be read.
