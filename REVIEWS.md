# Reviews

## 2027-01-07, after "Follow the ball"
No bug found.

### For the owner to decide
1. **`follow` is sometimes refused, though the ticket says that it takes a kick.** It's deliberate, and is the open question in NOTES.md. On small field 1, `kick a2 e` and then `follow 1` gives "Your kicks don't show yet which way kick 1 was rolling when it stopped at b3." By the ticket, it would give "Kick 2, b3 e: passes Ben, OLI, Cal, and stops at c2." By SPEC.md, a player hears only the children and the stop, and that line would tell them more.
   - It hits 272 of 6,656 first kicks (every one on 20 small and 3 medium fields), and 100 of 6,094 follows in random games.
   - It happens even when the player has noted every join correctly, and `check` says that the kick fits.
   - Nothing is lost, but the help doesn't warn of it, and the message doesn't say what to do next.

The other gaps that NOTES.md names were settled earlier. The shots on small 508 and small 14 score as it says.

### What was tried
- 2,700 random games on all three levels, about 57,000 commands, against a separate model written for this review. Every report, follow, note, replay, check, plan and ending agreed. So did every hint and the kicks that it named. Which practice kick the coach suggests, and how many the coach needs, weren't modeled.
- About 36,000 small, 11,000 medium and 3,700 large fields. Each has one or two scoring shots, through enough edges, and none is sure before practice. The named answer scores, and no deal and ending took over about 0.2 s.
- 10,350 drawings, including the longest plans on 450 fields: the wrap numbers, the children and the squares on the path.
- Odd lines: zero, signed, huge and non-ASCII numbers, tabs, CRLF, a NUL, a byte order mark and no last newline. Also wrong options, closed input, a terminal, and the game's own output as its input.
- Long games on a large field. A chain of 1,000 follows took 14 s. A hint took 2 s after 200 kicks between posts, and 17 s after 2,000, which no player would take.
