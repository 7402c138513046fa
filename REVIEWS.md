# Reviews

## 2027-01-09, after `replay` was added

**No bug was found.**

### What was tried, on the built server
- 99 pairs played at once, one on each map, against a separate model of the game. It agreed on 2,970 releases and their replays, word for word in each replay, also after the rules and the route had changed. Each board came back after a `kill -9`.
- The old ant answered some 23,000 routes, many of them built to be slow. The model checked 2,970 of those answers. None took over 0.3 seconds.
- Odd names, numbers, paths and rules, CRLF, lines of 1,024 and 1,025 bytes, an HTTP request, a half-closed connection, a line left half typed for 75 seconds while steps arrived, and five minutes' silence at the name prompt.
- 130 pairs finishing on one map at once, ties, repeated releases, and a stop and a kill while trips were being saved. No announced place was lost to a restart.
- A second server on the same folder, a folder reached through a link or replaced while in use, and each saved file cut short, emptied, removed or changed by a bit. Apart from question 4, the boards were whole, or the server refused to start or to save.

### For the owner to decide
These follow from choices in NOTES.md or README.md, or from how the store recovers, so they aren't counted as bugs.

1. **Should a replay tell every step?** The ticket says so, but the program stops at ground that the follower hasn't seen (the open question in NOTES.md). That's common, and happens to ants that succeed too. On map 1, after `walk e s4 e8`, the rule `turn left at rock` finds the food in 27 steps, and `replay` tells 2 of them. About half of the generated replays that followed a pair's first route were cut short.
2. **Should one person be able to fill a board?** Names run on trust, and `practice lead` gives away the best rules for a route. A script entered the old ant's rules for map 1 under 100 made-up pairs. That pushed off a real pair's slower trip, and when that pair matched the 13 steps, it got "That isn't among the best 100 trips on map 1."
3. **Should a leader be dropped while the follower is still working?** A leader has nothing to type once the pair is at the food. After an hour of that, the game ends and the follower loses their rules and replay, however busy they were. This one wasn't waited for: it's in NOTES.md, and src/main.tests expects the leader to be dropped.
4. **Should the server start on a journal that was cut short after a crash?** After a `kill -9`, `state.1` was cut to half of its content, as a broken copy might leave it. The server started with 79 of 100 announced places, and logged only that it had removed 515 bytes of an incomplete line. After a clean stop, cutting the journal made it exit with code 4. A crash alone lost nothing.
5. **Is two seconds a promise under any load?** NOTES.md sets no limit on it, and README.md does. On four cores, 30 of the slowest routes at once were answered within 0.8 seconds, and 80 within 2.1. Another pair kept its pace meanwhile.

### What's called proved
Three slips were put into a throwaway copy, and `stet prove` still passed all 203 claims: the old ant is never asked about a route of 50 steps or more, it names the wrong step when stumped, and a verdict gives the wrong number of steps. The committed program has none of them. README.md now says that the asking and the wording of answers are only tested.

## 2027-01-09, a second look, where the review above hadn't been

**No bug was found.** What's called proved wasn't checked again.

### What was tried, on the built server
- **Every rulebook on every map,** by a separate exhaustive search. Each map's best rules got the same score on its board, and the old ant matched them when led along their route. Each map's wordiest trip was replayed in full, to the expected size. The longest is the 657 steps that README.md gives, and no replay comes near the 64 KB limit. Par can be beaten on 90 maps.
- **What the pair is shown,** against a separate model, on random walks over all 99 maps: 12,113 step lines, 2,650 close-ups and as many leader's maps, and 3,290 paths into a rock.
- **An upgrade, and full boards.** The first finished version (8767267) has the same 99 maps, pars and hints, and its saved boards were read whole. All 9,900 places were then filled, and kept their order through a stop and two kills.
- **An hour of steady play:** 55,000 releases, 18,000 of the longest replay and 18,000 games begun and left. Memory stayed under 7 MB. A rule left half typed for 56 minutes was still taken.
- **A crowd and a lack of room:** 6,000 walking pairs, with floods of `who` and `lead` (a step took 1.6 to 1.75 seconds), a full server, a follower who stops reading, and one core with 64 MB. Pairs under way kept their games when the server was full.
- **Writes to the disk that fail and then work.** No place was announced until it was saved, and releasing again saved it.
- Odd `--pace` and `--data` values, signals during a walk, a tap sent to a frozen server, telnet's control bytes, near misses of rules and paths, and the server's output fed back to it.

### For the owner to decide
Question 3 above has now been seen. The follower released an ant every 20 seconds, and after an hour the silent leader was dropped, which ended the game. There's one new question.

6. **Should a player who has hung up stay until all their lines have been read?** Lines are read at 10 a second, and a blank one from anyone but a follower gets no answer, so the server doesn't notice that they've gone. Ann typed `lead 1`, sent 1,200 blank lines and closed her connection. For two minutes she was still in `games`, her name was refused to a new connection, and a follower could join her and wait. On a server limited to 80 connections, 80 clients each sent a name and 50,000 blank lines, and hung up. Newcomers still got "The nest is full" 31 minutes later, when the trial ended. It isn't counted as a bug, since it follows from the pace in NOTES.md, takes odd input, and staying connected would hold a place too.

## 2027-01-09, the owner's answers

All six questions above are closed. Questions 1, 2, 4 and 5 are settled as built, and README.md gives each as a limit. Questions 3 and 6 were faults, and are mended: see rules 15 and 16 in NOTES.md.
