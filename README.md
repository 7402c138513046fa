# Follow My Taps

A game for two, over TCP. One ant leads another to food. The leader sees the whole map and chooses the path. The follower sees only what's near, and can tap for a pause. Then the follower boils the trip down to five rules, and the server walks a new ant by those alone. Pairs compete for the shortest trip on each of 99 maps. Someone who is alone can practice either part with the server.

## Running it

    stet build
    tmp/main --listen 127.0.0.1:7000

Each player connects with a line-by-line client, as in `nc 127.0.0.1 7000`, and types a name. `help` lists the commands. Scores are saved in `data`, or the folder given by `--data`. A pair takes a step every 1.5 seconds, which `--pace 1s` changes.

## A first game

Ann types `lead 1` and sees the map, of which this is a corner. She's the `>`, `F` is the food, `#` is rock, and the small letters are landmarks.

    # > . # . . . . . . c .
    # . . . . . . . c . m .
    # . . . # # # . # . . #
    # m . . . c . . c . . m
    # . . . . . . . . . F t
    # # # # # # # # # # # #

Bob types `follow ann`, and Ann sets off with `walk e s4 e8`. Bob is told of each step as it happens, and can press Enter to stop and look around, and then type `go`.

    Step 1: Straight on, onto bare earth. (ahead: ROCK)
    Step 2: Turn right, onto bare earth.

They turned right at the first rock and left at the second, so the new ant has to remember which is which. Its memory is a mood: calm at first, or keen, or wary. At the food, Bob types:

    turn right at rock if calm then keen
    turn left at rock if keen
    release

The lone ant finds the food in 13 steps, which beats the par of 17, and `scores 1` shows the pair's place.

## Replaying a trip

`replay` retells the last ant's trip to the follower: the rules that it was released with, its steps, and how it ended. Each step names the rule that the ant obeyed, and any change of mood.

    Step 1: Straight on, onto bare earth. (ahead: ROCK)
    Step 2: Turn right, onto bare earth. [rule 1, now keen]

A follower is shown only what has been near them, so if the ant strays beyond that, the steps stop there and the replay says so. To hear more, be led that way and release another ant.

## Practicing alone

The server plays the other part, as "the old ant". Practice is never scored.

- `practice follow [MAP]` has it lead you along the hint's route. Type `go` to set off, and `home` to be led again.
- `practice lead [MAP]` has it follow you. At the food, it writes the best rules that keep to your route, with no needless `if` or `then`, and releases an ant. If no five rules can, it shows you the step that stumps it, and `home` lets you try another route.

The slowest route that's been found takes it 0.2 seconds to think about, and it thinks about one route at a time on each core.

## The lone ant's rules

A rule is `turn left`, `turn right`, `turn back` or `go straight`, then `at` a landmark underfoot (acorn, clover, moss, petal or twig) or a `rock` just ahead. `if MOOD` limits it to one mood, and `then MOOD` changes the mood.

The ant leaves the nest calm and facing east. On each step it obeys one rule at most, and then moves forward if it can. A landmark's rule beats a rock's, and then a rule with an `if` beats one without. Fewer steps win, then fewer rules, then whoever was first.

## Limits

- A replay never describes ground that wasn't in the follower's view, so it may be cut short.
- Names run on trust, so one person can fill a board.
- A crash alone loses no announced place, but if the saved files are cut short after a crash, the server may start with only the places that are left.
- The old ant answers within two seconds only up to a load of some 30 of its slowest routes at once, on four cores that take 0.2 seconds over each.
- A player is dropped after an hour in which neither they nor their partner has typed.

## What's proved

**The lone ant**
- It turns or changes mood only as a written rule says, going by its mood, the landmark under it and whether it faces a rock. When several rules apply, it obeys the one described above.
- Every walk ends. An ant is called lost only when its place, heading and mood all repeat, and such an ant would never have found the food.
- A game never has more than five rules, and only the follower's moves change them. Erasing takes out just the rule with that number.

**The pair**
- It walks from the nest one square at a time, in the directions that the leader chose, never onto a rock and never past the food.
- Once a follower has joined, a path is refused only if it hits a rock, makes the run too long or starts at the food.
- Once the follower taps, no move of the leader's and no passing of time moves the pair, and only `go` ends the pause.
- The follower can release an ant exactly when the pair has reached the food at least once in that game.

**The old ant**
- It's stumped only when no set of up to five rules takes a lone ant along the route to the food. No such rules keep to the route as far as the step that stumps it.
- When it writes rules, no others follow the route in fewer steps, or in as few with fewer rules. Its thinking always ends.
- Strike any one `if` or `then` out of its rules, and they no longer follow the route in as few steps.
- Its own rules follow the route to the food, or up to the step that stumps it. That's checked with a real lone ant on every call, and it's proved that no answer skips the check.
- Its leader gets an answer only about the map and route just walked, and only while the pair is still at the food. That an answer comes, and just once, is only tested.
- Its follower's `home` returns to a pause at the nest, and is refused exactly during a pause. No other follower's `home` is heeded. What's said of the pair above, and of the follower below, holds in practice too.

**What the follower is told**
- Its view doesn't depend on anything outside the five-by-five square around it.
- Apart from releases and replays, all that a game tells it, refusals included, depends only on:
  - that view, and its own moves and rules
  - the names, the map's number, and whether it's practice
  - the pair's heading and count of steps, and whether they're paused or have reached the food
  - the leader's stopping or going home
- A release adds only how the trip ended and at which step, the step that a loop repeats, the step at which the ant left the leader's route, and par.
- A replay depends only on the last release's rules, how that trip ended, par, and where the pair had stood by then and what was in view from there.

**Replays**
- A replay's steps are the released ant's own, in order from the first. Each has that ant's turn, its bump or landing, any rule that it obeyed and any change of mood.
- It isn't cut short while the ant stays on or beside squares where the pair had stood before the release. Just where it stops beyond that is only tested.
- Only a release changes which rules are replayed. A follower is refused a replay exactly when the game has had no release.
- A replay leaves the game exactly as it was, earns no score and tells the leader nothing.

**The boards**
- A score is the number of steps that the rules take to first reach the food, and outside practice, a release of rules that get there always earns one.
- A practice game never earns a score, so it never changes a board.
- Only such a score can be saved, and only on the board of the map that it was earned on.
- A board is in order, with one place for each pair, and a place is lost only to a better trip. Entering a trip leaves the other pairs in their order, ties included, and adds nothing else.
- A saved board changes in no other way, and is never removed. That's also checked at each save.

## Where the proofs stop

They start from a move that has been parsed and handed to a game. They end with the answer that the game works out, and the change that's handed to the store. Putting an answer into words is only tested, so it isn't proved that a verdict, a replay, the old ant's answer or a board prints the right numbers and rules. The proofs take the store's library on trust, and don't rule out a panic.

The proof that the follower is told nothing more, in src/privacy_proofs.stet, does cover the very words, but it's about one game. It says nothing of timing, or of a player who looks at the same map as a leader, beforehand or from a second connection, which the rules allow.

## What's checked or only tested

- That a map has a route within five rules is checked each time the map is made, and it's proved that no map skips the check. A test plays all 99 to par through the server, and reads each one's board.
- Pairing, roles, practice, and that each command reaches the right game and each message the right player are tested against a plain model of five players. So is that nobody but a leader is sent a picture of the whole map.
- That a player is dropped for silence just when neither they nor their partner has typed for an hour is tested against a plain model too.
- That a player is gone within five seconds of hanging up is tested after floods and mixtures of every kind of line, in every part, and on a slow disk. A client that closes only its sending side is tested over a real socket.
- The step at which a lone ant is said to leave the leader's route is tested against a plain model, on generated rules and routes.
- That the old ant leads along the hint's route is tested on all 99 maps. That it's asked about the leader's route and its answer is delivered is tested through the server, and so is the two-second limit, on the slowest route that's known. That other games keep their pace meanwhile was measured by hand.
- A replay's wording and numbering, and that it's put together from those steps, are tested against a plain model, and against what a follower hears when led the same way. The longest that any rules give, 657 steps on map 12, was found by a search outside this project, and is tested through the server.
- The rest is only tested: reading names, commands and rules, the wording and pictures, that the pair steps on each beat, that an earned score is passed on to be saved under the right names, that a map never changes, the limits on connections, and that an announced place survives a crash or a power failure.
