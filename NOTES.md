# Notes

## Open questions
None.

## What must always hold
1. The lone ant uses only my written rules and what it can sense.
2. Every map has a route that fits within the rule allowance.
3. My ant is declared lost only when its place, heading and memory all repeat. One that would have found the food is never called lost, and every walk ends.
4. As the follower, I'm shown only what's near me, whether a person or the old ant leads.
5. Once I tap, we stay where we are until I say go, whoever leads.
6. We walk from the nest one square at a time and never onto a rock, and I can release an ant only once we've reached the food.
7. Only I change my rules, and a rule that I erase is never obeyed.
8. A board shows only trips that were earned on its map, outside practice, and ranks them by the steps that the lone ant really took.
9. A place on a board is lost only to a better trip, never to a worse one or a restart, and tied pairs keep their order. That takes the saved files to be whole, as README.md's limits say.
10. The old ant is stumped only when no rules within the allowance can follow my route. When it writes rules, the lone ant keeps to my route by them, all the way to the food.
11. Every `if` and `then` that the old ant writes is needed: none could be struck out, by itself, to leave rules that follow my route in as few steps.
12. A replay never tells of a step, a rule or a mood that wasn't that ant's, and it changes nothing: not my rules, a pause, our place or a board.
13. I'm never dropped for silence while my partner has typed within the hour. Whatever either of us types counts for both, even a refused line or part of one, from the `follow` that pairs us to the line that ends our game.
14. A player who has hung up holds no name, game or place for more than five seconds.

## Other rules that a player would notice

### Names and commands
- A name is 1 to 16 letters or digits, and is lower-cased. It belongs to whoever is connected under it. Commands ignore case too.
- At the prompt for a name, `quit` says goodbye, and `help` or `?` lists the commands and asks again. Any other command's word is taken as a name.
- A line that isn't a command is refused, and the connection stays open. Every refusal begins with `!`.
- A list of players shows the first 50.

### In a game
- Partners can't chat: the path is all that a leader can say.
- A leader may walk any path that avoids rocks, even one that no rules could follow, up to 1,000 steps in a run. A path that hits a rock is refused whole, and one that crosses the food ends there.
- Every tap is granted, even at the food, for as long as the follower likes. A leader who tires of waiting can leave.
- `home` keeps the follower's rules and any right to release. It's refused during a pause, even at the food.
- Par is the length of the trip that the map was made from, and is usually not the best. `hint` shows its route at no cost, but not its steps into a rock, so the pair may walk it in fewer than par.
- The follower can write rules at any time. A rule for the same thing and the same `if` replaces the earlier one.
- The meadow's edge counts as rock. A lone ant's step into a rock goes nowhere, but counts. It isn't leaving the route, unless the trip ends there.
- There's no limit on releases. After each, the leader sees the rules and the ant's trail. The follower is told only how the trip ended, at which step, which step a loop repeats, par, and at which step it left the last route to the food. That last step is numbered as the pair walked it.
- If either player leaves or is disconnected, the game ends for both. A restart ends every game, and keeps only the boards.

### The boards
- A map's number always gives the same map, because the boards are saved by number.
- A board has 100 places. A pair is a leader's name and a follower's, so swapping roles makes a new pair.

### In a replay
- A replay is of the last ant released in this game. It comes all at once, and only to the follower, who can ask at any time after the first release. Before that, it's refused with `! Release an ant first.`
- It gives the rules as `rules` listed them at the release, a line for each step, and the verdict's line on how the trip ended.
- A step is worded as if the follower had walked it. A bump takes a number too, as in `Step 13: Turn right, and bump into ROCK.`
- A step on which a rule was obeyed ends with its number in that listing, as ` [rule 2]`, or ` [rule 2, now keen]` if the mood changed.
- A square counts as seen if it was in the follower's five-by-five view before that release, on any route of that game, whether or not they tapped to look. So a replay always tells the steps along a route that the pair walked, and the first step off it.
- The steps stop before the first one that lands on or beside an unseen square, even if the ant comes back later. `At step 9 it goes beyond what you've seen, so the rest isn't told.` takes their place, and the verdict's line still follows.

### In practice
- `practice follow [MAP]` and `practice lead [MAP]` start a game at once, and are refused during one. Any other form is refused with the usage, and a bad MAP as it is for `lead`.
- A practice game isn't in `games`, and can't be joined. The old ant takes no player's name, and isn't in `who`.
- As a leader, the old ant starts in a pause at the nest. Its follower is the only follower who may type `home`, which returns to that pause. So `home` is refused until they've typed `go`.
- As a follower, the old ant never taps. Each time the pair reaches the food, it thinks afresh about the route just walked from the nest, while other games keep their pace. Its answer is dropped if the leader has gone home or left by then.
- A route always gives the same rules.
- If no rules can follow a route, the old ant is stumped at one more than the most steps of the route that any rules keep to, counting the step on which their ant is lost. The leader is shown the route before that step, with the arrow facing as the pair did before they took it.
- When a practice ant finds the food, `That was practice, so it isn't on the board.` replaces the line about the board.

### Connections
- After a burst of 40 lines, a connection's lines are read at 10 a second, even before it has a name.
- A blank line from someone who isn't following gets no answer. While a flood of them is being slowed, it gets `! That's too many blank lines.` twice a second.
- A client that closes only its sending side, and keeps reading, gets every answer. Lines from one that has closed altogether may be dropped, but a trip that's being saved still counts.
- If a trip takes over a second to save, and the follower has closed their sending side or typed again meanwhile, they get `Still saving that trip...` each second until it's done.
- A connection is closed after a line of over 1,024 bytes, after five minutes' silence before it has a name, or when it falls 64 KB behind in reading or blocks the server's writes for a minute.
- What a player is sent never puts off their hour of silence. When a game ends, each partner keeps the time that they had left.
