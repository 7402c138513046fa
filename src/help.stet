// What the server says to explain the game.
import ./atlas
import ./command
import ./rulebook

pub const banner = """
  \\ /            \\ /
   (o)(O)(OO)     (o)(O)(OO)     FOLLOW MY TAPS
    /  |  \\        /  |  \\

  One ant leads another to food. The leader sees the whole map, and the follower
  only what's near. Then the follower boils the trip down to {rulebook.allowance} rules, and a new
  ant tries it by those alone. The shortest trip wins.

  {name_prompt}

  """

pub const name_prompt = "What's your name?"

pub fn welcome(name: Str) -> Text {
  "Welcome, {name}. Type lead to start a game, follow to join one, or help. {practice_tip}"
}

pub const practice_tip = "To play alone, type practice follow or practice lead."

pub const commands = """
  Finding a partner:
    lead [MAP]     start a game on a map from 1 to {atlas.map_count} (1 to {atlas.last_gentle_map} are gentle)
    follow [NAME]  join a leader, and games lists those who are waiting
    scores [MAP]   the shortest trips
    who, leave, quit
  Playing alone, which isn't scored:
    practice follow [MAP]
                   follow the old ant, and type home to be led again
    practice lead [MAP]
                   lead the old ant, and see if any rules can follow your route
  As the leader:
    walk e4 n2 e   add to your path: 4 steps east, 2 north and 1 east
    stop           drop the rest of the path
    home           go back to the nest, to show another route
    map, hint      see the map, or a route that makes par
  As the follower:
    tap, or Enter  ask for a pause and look around
    go             end the pause
    turn left at moss
                   write a rule, or replace the one for the same thing and mood
    rules, erase NUMBER
    release        send a new ant out by your rules, as often as you like
    replay         retell the last ant's steps, with the rules that it obeyed
  {command.rule_grammar}
  On each step, the lone ant obeys one rule at most, and then moves forward if it can.
  A landmark's rule beats a rock's, and then a rule with an if beats one without.
  It's lost when its place, heading and mood all repeat.
  """
