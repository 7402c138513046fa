# Follow My Taps

Follow My Taps is a game for two partners, about teaching a route and boiling it down to a few rules. You play it by typing lines to a server.

Some ants teach a route by leading a nestmate, who keeps tapping them with its antennae. Here the *leader* sees the whole map and chooses a path to the food. The *follower* sees only what's near, and can tap for a pause. The follower then writes up to five rules, and the server sends out a *lone ant* that has nothing but those rules to go by. Pairs compete for the shortest trip on each of 99 maps. If you have no partner, you can practice either part with the server.

## Running it

Build the server with the Stet toolchain, and start it:

    stet build
    tmp/main --listen 127.0.0.1:7000

Each player connects from a terminal of their own with any line-by-line client, such as `nc 127.0.0.1 7000`, and types a name. At any point, `help` lists the commands and `quit` leaves.

The server saves its scores in the folder `data`, or in the one that you give with `--data`. A pair takes a step every 1.5 seconds, which you can change with a flag such as `--pace 1s`.

## A first game

Two players have connected to a new server, and have typed the names `ann` and `bob`. Ann types `lead 1` to start a game on map 1, and sees this:

    Map 1. Par is 17 steps. You're the arrow, and north is up.
      # # # # # # # # # # # # # # # # # # # # #
      # m a . . . . . . a . # . . . . t c . m #
      # . . . . . . . . . . a c . . a . . # # #
      # . . . . a t . a . . . . . . . # # # . #
      # . . . . . . . . . . p . # . . t . . . #
      # . t . . . . . . . . a . # # # . . . c #
      # . . m p . . p . m . . . . m c . . . c #
      # > . # . . . . . . c . p . . . . . . t #
      # . . . . . . . c . m . c . . p . . m . #
      # . . . # # # . # . . # # # . . . t . . #
      # m . . . c . . c . . m . t . . # t . . #
      # . . . . . . . . . F t . . . . # . . # #
      # # # # # # # # # # # # # # # # # # # # #
      N nest  F food  # rock  a acorn  c clover  m moss  p petal  t twig
    Waiting for someone to type: follow ann

She is standing on the nest, and the small letters are landmarks. *Par* is the length of a trip that's known to fit in five rules, and `hint` would show her its route.

Bob types `follow ann`. Ann then types `walk e s4 e8`, which means one step east, four south and eight east. Bob is told of each step as it happens, and the first six are these:

    Step 1: Straight on, onto bare earth. (ahead: ROCK)
    Step 2: Turn right, onto bare earth.
    Step 3: Straight on, onto bare earth.
    Step 4: Straight on, onto bare earth. (right: MOSS)
    Step 5: Straight on, onto bare earth. (ahead: ROCK)
    Step 6: Turn left, onto bare earth. (right: ROCK)

He can press Enter to tap, which stops the pair and shows him the five-by-five square around him. They walk on when he types `go`.

They turned right at the first rock and left at the second, so the lone ant has to remember which is which. Its only memory is a *mood*, which is calm, keen or wary. When they've reached the food, Bob types two rules and releases an ant:

    turn right at rock if calm then keen
    turn left at rock if keen
    release

The server answers the release like this:

    A new ant sets out by the rules alone...
    It finds the food in 13 steps! Par is 17.
    It never left your leader's route.
    A new record! ann and bob take place 1 on map 1.

Each map has a *board* of its best trips, and `scores 1` shows this one. Fewer steps win, then fewer rules, and then whoever was first.

If an ant goes wrong, Bob can type `replay` to hear its steps, with the rule that it obeyed at each. He can then change his rules and release another, or Ann can type `home` and show him a different route.

## Writing rules

A rule begins with `turn left`, `turn right`, `turn back` or `go straight`. It goes on with `at` and either a landmark underfoot (acorn, clover, moss, petal or twig) or a `rock` just ahead. Adding `if keen` limits a rule to that mood, and adding `then keen` puts the ant in that mood. Typing `rules` lists your rules, and `erase 2` removes the second.

The lone ant leaves the nest calm and facing east. On each step it obeys one rule at most, and then moves forward if it can. When several rules apply, a landmark's rule beats a rock's, and then a rule with an `if` beats one without. The ant is lost if it's ever back in the same place with the same heading and mood.

## Practicing alone

In practice the server plays the other part, as *the old ant*, and nothing is scored. You can put a map's number after either command.

- With `practice follow`, the old ant leads you along the hint's route. Type `go` to set off, and `home` to be led again.
- With `practice lead`, the old ant follows you. At the food, it writes the best rules that keep to your route, and releases an ant. If no five rules can do that, it shows you the step that stumps it, and `home` lets you try another route.

## Limits

- A replay never describes ground that wasn't in the follower's view, so it may be cut short.
- Names run on trust, so one person can fill a board. Nothing stops a follower from looking at the map as a leader, beforehand or from a second connection.
- A crash alone loses no announced place, but if the saved files are cut short after a crash, the server may start with only the places that are left.
- The old ant answers within two seconds only up to a load of some 30 of its slowest routes at once, on four cores that take 0.2 seconds over each.
- A player is dropped after an hour in which neither they nor their partner has typed.

## What's proved

Stet's compiler proves these things for every map, route and set of rules.

- **The lone ant** turns or changes its mood only as its rules say, going by what it senses. Its walk always ends, and it's never called lost if it would have found the food. Only the follower's moves change those rules.
- **The pair** walks one square at a time in the directions that the leader chose, and never onto a rock. After a tap, nothing moves it until the follower says go. No ant can be released until the pair has reached the food.
- **The follower** is told nothing by a game about ground that hasn't been in their view, except for how a released ant's trip turned out, and par.
- **A replay** changes nothing, and the steps that are worked out for it are the released ant's own.
- **The old ant** is stumped only when no five rules can follow your route. When it writes rules, no others follow the route in fewer steps, or in as few with fewer rules, and each `if` and `then` is needed.
- **A board** takes only trips that were earned on its map, outside practice, and scores each by the steps that the lone ant really took. It stays in order, and a place is lost only to a better trip.

Two more things are checked on every call, and it's proved that the check is never skipped. Each map has a route that fits in five rules, and the old ant's rules really do keep to your route.

The proofs begin with a move that has been handed to a game, and end with the game's answer and the change that's handed over to be saved. They take Stet's storage library on trust, and they don't rule out that the server stops on an internal error. The proof about the follower covers the words that one game sends, but not their timing.

## What's only tested

- Reading commands, wording answers and drawing pictures are only tested. So it isn't proved that a replay, a verdict or a board prints the right numbers, or that the old ant is asked about each route and answers in time.
- Pairing players up, getting each message to the right player and dropping silent players are tested against simple models of five players.
- The pair's pace, the limits on connections and noticing a hang-up within five seconds are tested on a simulated network and clock.
- Saving a trip under the right names, and keeping it through a crash or a power failure, are tested on a simulated disk.
- All 99 maps are played to par in a test, and another test checks that they never change.
- A script tries the built server over real sockets, with many pairs at once, the longest replay and the old ant's slowest known route. That other games keep their pace while the old ant thinks was only measured by hand.

To run the proofs and the tests, type `stet prove` and `stet test --scripts`. `stet prove --list-claims` prints exactly what's proved, and [NOTES.md](NOTES.md) has the game's finer rules.
