// Who is dropped for typing nothing, and when.
import server/scenarios { close, wait, write_bytes }
import ./helpers { arrive, hear, pair_up, prepare, say, shows_far_squares, with_server }
import ./model { Act, Model, Player }

with scenarios

const too_still = "You've been still for too long. Goodbye.\n"

// Whether the server has closed the connection for its silence.
fn is_dropped(name: Str) -> Bool {
  reply = write_bytes(name, "", 200ms)
  expect reply.is_closed() == reply.bytes().ends_with(too_still)
  reply.is_closed()
}

test "a caller who has no name is dropped five minutes after they last typed" {
  with_server(() => {
    for caller in ["mute", "curious"] { expect hear(caller).ends_with("What's your name?\n") }
    wait(3m)
    expect say("curious", "help").ends_with("What's your name?\n")
    wait(2m - 5s)
    expect not is_dropped("mute")
    wait(10s)
    expect is_dropped("mute")

    wait(3m - 10s)
    expect not is_dropped("curious")
    wait(10s)
    expect is_dropped("curious")
  })
}

test "an hour's silence ends a connection" {
  with_server(() => {
    arrive("bob")
    wait(59m, jumps: 5)
    expect hear("bob") == ""
    wait(5m, jumps: 5)
    expect hear("bob") == too_still
  })
}

test "a leader who has nothing to type stays while the follower releases ants" {
  with_server(() => {
    prepare("ann", "bob", "turn left at rock")
    for _ in 0..18 {
      wait(10m, jumps: 5)
      expect say("bob", "release").contains("It finds the food in 27 steps! Par is 17.\n")
      expect shows_far_squares(hear("ann"))
    }

    expect say("bob", "replay").starts_with("Rules (1 of 5):\n  1. turn left at rock\nStep 1: ")
    expect say("ann", "home").starts_with("Map 1.")
  })
}

test "a silent follower stays while the leader types, and hears nothing of it" {
  with_server(() => {
    prepare("ann", "bob", "turn left at rock")
    for _ in 0..18 {
      wait(10m, jumps: 5)
      expect say("ann", "map").starts_with("Map 1.") and hear("bob") == ""
    }

    expect say("bob", "rules") == "Rules (1 of 5):\n  1. turn left at rock\n"
  })
}

test "a pair's hour begins at follow, and neither news nor a stranger puts off anyone else's" {
  with_server(() => {
    for name in ["ann", "bob", "cy"] { arrive(name) }
    _ = say("ann", "lead 1")
    _ = say("cy", "practice follow 1\ngo")
    wait(50m, jumps: 20)
    expect hear("cy").contains("Step 17: ")
    expect say("bob", "follow ann").starts_with("You follow ann")
    wait(9m, jumps: 5)
    expect not is_dropped("cy")
    wait(70s)
    expect is_dropped("cy")

    wait(49m, jumps: 5)
    expect not is_dropped("ann") and not is_dropped("bob")
    wait(5m, jumps: 5)
    expect is_dropped("ann") and is_dropped("bob")
  })
}

test "once a game is over, each player keeps the time that they had left" {
  with_server(() => {
    pair_up("ann", "bob")
    for _ in 0..12 {
      wait(10m, jumps: 5)
      _ = say("bob", "rules")
    }

    wait(10m, jumps: 5)
    _ = say("bob", "leave")
    expect hear("ann").starts_with("bob left, so the game is over.")
    for pause in [10m, 10m, 10m, 10m, 10m, 9m] {
      wait(pause, jumps: 5)
      _ = say("bob", "who")
    }

    expect not is_dropped("ann")
    wait(5m, jumps: 5)
    expect is_dropped("ann") and not is_dropped("bob")
  })
}

test "a half-typed line holds up no news, lasts while the partner types, and then runs out" {
  with_server(() => {
    pair_up("ann", "bob")
    expect write_bytes("ann", "x".repeat(each(1, 1024, 1025)), 200ms).bytes().is_empty()
    for _ in 0..3 {
      wait(50m, jumps: 5)
      _ = say("bob", "tap\ngo")
      expect hear("ann").ends_with("Your follower is ready to go on.\n")
    }

    wait(61m, jumps: 5)
    expect is_dropped("ann")
  })
}

// ## Against a plain model

// model.tests decides who is in a game with whom. Besides its acts, a player can type things that
// reach no game, or nothing at all.
type Typing = act(Act) | blank | nonsense | half_a_line | overlong_line | quit
type Sevens = Int where 0 <= it <= 9

// Each player types after a multiple of seven minutes, so that none does so just as an hour ends.
type Spells = List<(Sevens, Player, Typing)> where it.size <= 8

// Each player's minutes of silence.
data Silences { model: Model = Model {}, minutes: [Int; 5] = [0; 5] }

fn Silences.with_partner(self, player: Player) -> List<Player> {
  at = @model.find(player) else return [player]
  [@model.games[at].leader, @model.games[at].follower].filter_map(member => member)
}

fn Silences.come_back(edit self, player: Player) {
  _ = @model.act(player, :drop_out)
  @minutes[Int(player)] = 0
  close(player.name)
  wait(200ms)
  arrive(player.name)
}

fn Silences.pass(edit self, minutes: Int) {
  wait(1m * minutes, jumps: 2)
  for edit each in @minutes { each += minutes }
  for player in Player.all {
    expect is_dropped(player.name) == (@minutes[Int(player)] > 60)
  }

  for player in Player.all {
    if @minutes[Int(player)] > 60 { @come_back(player) }
  }
}

fn Silences.hear(edit self, player: Player, typing: Typing) {
  if typing is :act(:drop_out) { return @come_back(player) }
  typed: Text = match typing {
    :act(act) => "{@model.line(player, act)}\n"
    :blank => "\n"
    :nonsense => "xyzzy\n"
    :half_a_line => " "
    :overlong_line => "{"x".repeat(1025)}\n"
    :quit => "quit\n"
  }

  // It counts for the partner that it leaves, and for the one that it joins.
  _ = write_bytes(player.name, typed, 200ms)
  before = @with_partner(player)
  if typing is :act(act) { _ = @model.act(player, act) }
  for member in before + @with_partner(player) { @minutes[Int(member)] = 0 }
  if typing is :overlong_line | :quit { @come_back(player) }
}

test "a player is dropped just when neither they nor a partner has typed for an hour" (
  spells: Spells,
) {
  with_server(pace: 1h, () => {
    for player in Player.all { arrive(player.name) }
    one_of_each_kind: List<(Sevens, Player, Typing)> = [
      (0, :ann, :act(:lead)),
      (0, :cy, :act(:lead)),
      (0, :di, :act(:practice_following)),
      (1, :bob, :act(:follow(:ann))),
    ]
    var silences = Silences {}
    for (sevens, player, typing) in one_of_each_kind + spells {
      silences.pass(7 * sevens)
      silences.hear(player, typing)
    }

    // Nobody types again, until everyone's hour has ended.
    for _ in 0..9 { silences.pass(7) }
  })
}
