# Reviews

## 2027-01-09, after `replay` was added

**No bug was found.**

### What was tried, on the built server
- 99 pairs played at once, one on each map, against a separate model of the game. It agreed on 2,970 releases and their replays, word for word in each replay, also after the rules and the route had changed. Each board came back after a `kill -9`.
- The old ant answered some 23,000 routes, many of them built to be slow. The model checked 2,970 of those answers. None took over 0.3 seconds.
- Odd names, numbers, paths and rules, CRLF, lines of 1,024 and 1,025 bytes, an HTTP request, a half-closed connection, a line left half typed for 75 seconds while steps arrived, and five minutes' silence at the name prompt.
- 130 pairs finishing on one map at once, ties, repeated releases, and a stop and a kill while trips were being saved. No announced place was lost to a restart.
- A second server on the same folder, a folder reached through a link or replaced while in use, and each saved file cut short, emptied, removed or changed by a bit. Apart from question 4, the boards were whole, or the server refused to start or to save.

### For the owner to decide
These follow from choices in NOTES.md or README.md, or from how the store recovers, so they aren't counted as bugs.

1. **Should a replay tell every step?** The ticket says so, but the program stops at ground that the follower hasn't seen (the open question in NOTES.md). That's common, and happens to ants that succeed too. On map 1, after `walk e s4 e8`, the rule `turn left at rock` finds the food in 27 steps, and `replay` tells 2 of them. About half of the generated replays that followed a pair's first route were cut short.
2. **Should one person be able to fill a board?** Names run on trust, and `practice lead` gives away the best rules for a route. A script entered the old ant's rules for map 1 under 100 made-up pairs. That pushed off a real pair's slower trip, and when that pair matched the 13 steps, it got "That isn't among the best 100 trips on map 1."
3. **Should a leader be dropped while the follower is still working?** A leader has nothing to type once the pair is at the food. After an hour of that, the game ends and the follower loses their rules and replay, however busy they were. This one wasn't waited for: it's in NOTES.md, and src/main.tests expects the leader to be dropped.
4. **Should the server start on a journal that was cut short after a crash?** After a `kill -9`, `state.1` was cut to half of its content, as a broken copy might leave it. The server started with 79 of 100 announced places, and logged only that it had removed 515 bytes of an incomplete line. After a clean stop, cutting the journal made it exit with code 4. A crash alone lost nothing.
5. **Is two seconds a promise under any load?** NOTES.md sets no limit on it, and README.md does. On four cores, 30 of the slowest routes at once were answered within 0.8 seconds, and 80 within 2.1. Another pair kept its pace meanwhile.

### What's called proved
Three slips were put into a throwaway copy, and `stet prove` still passed all 203 claims: the old ant is never asked about a route of 50 steps or more, it names the wrong step when stumped, and a verdict gives the wrong number of steps. The committed program has none of them. README.md now says that the asking and the wording of answers are only tested.
