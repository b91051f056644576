# Notes

## Open questions about the spec
- **What happens where two edges meet?** A ball that hits that exact point has no single partner to go to. Here a post stands there, and the ball bounces straight back, which keeps every kick retraceable.
- **Are practice kicks limited?** The spec gives no limit, so there's none.
- **Does the player have to name the joins to win?** Here the goal alone wins. The joins that the player noted are marked right or wrong at the end.

## Rules that must always hold
1. Every edge has exactly one partner, which isn't itself, and both agree on the twist. So the ball never goes out.
2. A kick retraced backward returns to its start.
3. The joins stay the same from my first practice kick to the reveal.
4. A practice kick tells me only which children the ball passed, in order, and where it stopped, and that's the truth.
5. A hint uses only what my practice kicks have shown, and never tells me something false.
6. Every field has a scoring shot, and no shot scores without wrapping around the world.
