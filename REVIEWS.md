# Reviews

## 2027-01-07, after "Follow the ball"
No bug found.

### For the owner to decide
1. **`follow` is sometimes refused, though the ticket says that it takes a kick.** It's deliberate, and is the open question in NOTES.md. On small field 1, `kick a2 e` and then `follow 1` gives "Your kicks don't show yet which way kick 1 was rolling when it stopped at b3." By the ticket, it would give "Kick 2, b3 e: passes Ben, OLI, Cal, and stops at c2." By SPEC.md, a player hears only the children and the stop, and that line would tell them more.
   - It hits 272 of 6,656 first kicks (every one on 20 small and 3 medium fields), and 100 of 6,094 follows in random games.
   - It happens even when the player has noted every join correctly, and `check` says that the kick fits.
   - Nothing is lost, but the help doesn't warn of it, and the message doesn't say what to do next.

The other gaps that NOTES.md names were settled earlier. The shots on small 508 and small 14 score as it says.

### What was tried
- 2,700 random games on all three levels, about 57,000 commands, against a separate model written for this review. Every report, follow, note, replay, check, plan and ending agreed. So did every hint and the kicks that it named. Which practice kick the coach suggests, and how many the coach needs, weren't modeled.
- About 36,000 small, 11,000 medium and 3,700 large fields. Each has one or two scoring shots, through enough edges, and none is sure before practice. The named answer scores, and no deal and ending took over about 0.2 s.
- 10,350 drawings, including the longest plans on 450 fields: the wrap numbers, the children and the squares on the path.
- Odd lines: zero, signed, huge and non-ASCII numbers, tabs, CRLF, a NUL, a byte order mark and no last newline. Also wrong options, closed input, a terminal, and the game's own output as its input.
- Long games on a large field. A chain of 1,000 follows took 14 s. A hint took 2 s after 200 kicks between posts, and 17 s after 2,000, which no player would take.

## 2027-01-07, a second look
No bug found.

### For the owner to decide
1. **The `follow` refusal above also hits kicks that the coach suggests.** On medium field 8, `hint` says "Try: kick a1 w". After that kick, `follow 1` gives "Your kicks don't show yet which way kick 1 was rolling when it stopped at h1." By a model, 13 of 1,477 suggested kicks can't be followed at once.
2. **The coach can promise a shot that `plan` can't finish.** On small field 13, its advice is `kick f1 n`, `join red teal mirrored`, `join blue green plain` and then `shoot e2 se`. But `plan e2 se` says "it reaches gold, which you haven't joined yet". Both are true, since the shot scores under every set of joins that's left, but the hint doesn't say that. In 127 of 960 coached games, the plan of the promised shot didn't reach the goal. All of those shots scored.

### What was tried
These go where the first review didn't, with a new, separate model.
- All 300,000 fields that can come up at random. Each has one or two scoring shots, through enough edges, and none is sure before practice. The named answer goes through the fewest.
- Whether the tally could run forever. It ended on every small and medium field of those, and on 5,000 large ones, with 1 to 5 kicks and within 0.2 s. In the model, the stops of straight kicks alone tell any two sets of joins apart, so a useful straight kick always exists.
- 960 games of doing what the coach says, half of them begun with guessed notes and a random kick, and some with a follow. Every suggested kick ruled out some joins, and every game ended in a goal. The tally counted the kicks and hints correctly, and from a fresh start the coach took just the kicks that it says it needs.
- The arrows, the strokes between squares, and `+`, `X` and `*` in 6,000 drawings. That includes planning 1,200 answers backward from the goal, as the help advises. A `( )` spot that's crossed twice keeps its first arrow and shows no `+`, which is deliberate.
- A player who thinks for 11 minutes, on a terminal and on a pipe. Stopping and resuming the program, a resize signal and Ctrl-D. Two games reading one file in turn. Full or closed output, which gives a message and the runtime's exit code, 101.
- 200 random fields dealt again by their printed numbers, and the ticket's 13 cases. All matched.
