# Notes

## Open questions
None.

## What must always hold
1. The lone ant uses only my written rules and what it can sense.
2. Every map has a route that fits within the rule allowance.
3. My ant is declared lost only when its place, heading and memory all repeat. One that would have found the food is never called lost, and every walk ends.
4. As the follower, I'm shown only what's near me.
5. Once I tap, we stay where we are until I say go.
6. A trip is ranked by the steps that the lone ant really took, and a place on a board is lost only to a better trip, never to a worse one or a restart. That takes the saved files to be whole, as README.md's limits say.
7. A board shows only trips that were earned on its map, and tied pairs keep their order.
8. We walk from the nest one square at a time and never onto a rock, and I can release an ant only once we've reached the food.
9. Only I change my rules, and a rule that I erase is never obeyed.
10. The old ant is stumped only when no rules within the allowance can follow my route. When it writes rules, the lone ant keeps to my route by them, all the way to the food.
11. Practice never changes a board.
12. Following the old ant, I'm shown only what's near me, and my tap holds it until I say go.
13. A replay never tells of a step, a rule or a mood that wasn't that ant's.
14. A replay changes nothing: not my rules, a pause, our place or a board.
15. I'm never dropped for silence while my partner has typed within the hour.
16. A player who has hung up holds no name, game or place for more than five seconds.
17. Every `if` and `then` that the old ant writes is needed.

## Other rules that a player would notice
- Names run on trust. A name belongs to whoever is connected under it, so anyone can add a trip under a free one, and one person can fill a board.
- A follower may have seen the map before, by leading it or from a second connection.
- Every tap is granted, even at the food, for as long as the follower likes. A leader who tires of waiting can leave.
- There are five rules and three moods.
- A name is 1 to 16 letters or digits, and is lower-cased. Commands ignore case too.
- At the prompt for a name, `quit` says goodbye, and `help` or `?` lists the commands and asks again. Any other command's word is taken as a name. A board may still show a player called help or quit.
- Partners can't chat: the path is all that a leader can say.
- A leader may walk any path that avoids rocks, even one that no rules could follow. A path that hits a rock is refused whole, and one that crosses the food ends there.
- The meadow's edge counts as rock. A lone ant's step into a rock goes nowhere, but counts.
- The follower can write rules at any time. There's no limit on releases.
- A rule for the same thing and the same `if` replaces the earlier one.
- After a release, the leader sees the rules and the ant's trail. The release tells the follower only how the trip ended, at which step, which step a loop repeats, par, and at which step it left the last route to the food.
- That last step is numbered as the pair walked it. An ant that bumps into a rock hasn't left the route, unless its trip ends there.
- `home` keeps the follower's rules, and is refused during a pause, even at the food.
- Par is the length of the trip that the map was made from, and is usually not the best. `hint` shows its route at no cost, but not its steps into a rock, so the pair may walk it in fewer than par.
- A map's number always gives the same map, because the boards are saved by number.
- A board has 100 places. A pair is a leader's name and a follower's, so swapping roles makes a new pair.
- If either player leaves or is disconnected, the game ends for both. A restart ends every game, and keeps only the boards.
- A line that isn't a command is refused, and the connection stays open. Every refusal begins with `!`.
- A run has at most 1,000 steps, and a list of players shows the first 50.
- After a burst of 40 lines, a connection's lines are read at 10 a second, even before it has a name.
- A client that closes only its sending side, and keeps reading, gets every answer. Lines from one that has closed altogether may be dropped, but a trip that's being saved still counts.
- A blank line from someone who isn't following gets no answer. While a flood of them is being slowed, it gets `! That's too many blank lines.` twice a second.
- If a trip takes over a second to save, and the follower has closed their sending side or typed again meanwhile, they get `Still saving that trip...` each second until it's done.
- A connection is closed after a line of over 1,024 bytes, after an hour's silence (five minutes before it has a name), or when it falls 64 KB behind in reading or blocks the server's writes for a minute.
- In a game between two people, whatever either types counts as typed by both, from the `follow` that pairs them to the line that ends the game. That includes a refused line, or part of one. Afterwards, each keeps the time that they had left. What a player is sent never counts.

### In a replay
- `replay` retells the trip of the last ant released in this game, all at once and to the follower alone: the rules as `rules` listed them then, a line for each step, and the verdict's line on how the trip ended.
- A step is worded as if the follower had walked it. A bump takes a number too, as in `Step 13: Turn right, and bump into ROCK.`
- A step on which a rule was obeyed ends with its number in that listing, as ` [rule 2]`, or ` [rule 2, now keen]` if the mood changed.
- It names only squares that had been in the follower's five-by-five view before that release, on any route of that game, whether or not they tapped to look. So it always tells the steps along a route that the pair walked, and the first step off it.
- The steps stop before the first one that lands on or beside any other square, even if the ant comes back later. `At step 9 it goes beyond what you've seen, so the rest isn't told.` takes their place, and the verdict's line still follows.
- Only the next release changes it. It can be asked for at any time, also by the old ant's follower.
- Before a game's first release, it's refused with `! Release an ant first.` A leader, or a player in no game, is refused as for `rules`.

### In practice
- `practice follow [MAP]` and `practice lead [MAP]` start a game at once, with "the old ant" as the partner. Any other form is refused with the usage, and a bad MAP as it is for `lead`. Both are refused during a game.
- A practice game isn't in `games`, can't be joined, and ends on `leave` or a disconnection. The old ant takes no player's name, and isn't in `who`.
- The old ant leads along the hint's route, from a pause at the nest. Only its follower may type `home`, which returns to that pause, and keeps the rules and any right to release. It's refused during a pause, even that first one.
- As a follower, the old ant never taps. Each time the pair reaches the food, it thinks afresh about the route just walked from the nest.
- Of the rules that keep a lone ant to that route, it writes those with the fewest steps, and then the fewest rules. No `if` or `then` of theirs could be struck out, by itself, to leave rules that follow the route in as few steps. A bump counts as a step, and isn't leaving the route. A route always gives the same rules.
- If there are none, it's stumped at one more than the most steps of the route that any rules keep to, counting the step on which their ant is lost. The leader is shown the route before that step, with the arrow facing as the pair did before they took it.
- It answers within two seconds, up to the load that README.md gives, while other games keep their pace. The answer is dropped if the leader has gone home or left by then.
- When a practice ant finds the food, `That was practice, so it isn't on the board.` replaces the line about the board.
