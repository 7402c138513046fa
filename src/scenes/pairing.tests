// Finding a partner, and parting again.
import tasks
import server/scenarios { close }
import ./helpers { arrive, hear, pair_up, say, with_server }

with scenarios

const practice_tip = "To play alone, type practice follow or practice lead.\n"

test "someone who is alone is told about practice" {
  with_server(() => {
    expect say("ann", "ann").ends_with(practice_tip)
    expect say("ann", each("games", "follow")).ends_with(practice_tip)
    listed = say("ann", "help")
    expect listed.contains("practice follow [MAP]") and listed.contains("practice lead [MAP]")
  })
}

test "a follower joins the leader who has waited longest" {
  with_server(() => {
    for name in ["zoe", "ann", "bob"] { arrive(name) }
    expect say("bob", "follow") == "! Nobody is waiting for a follower. {practice_tip}"
    expect say("zoe", "lead 7").ends_with("Waiting for someone to type: follow zoe\n")
    _ = say("ann", "lead")
    expect say("bob", "games") == "Waiting for a follower:\n  zoe, on map 7\n  ann, on map 1\n"
    expect say("bob", "follow").starts_with("You follow zoe on map 7.")
    expect say("bob", "games") == "Waiting for a follower:\n  ann, on map 1\n"
  })
}

test "a leader's name has to be one that a player could have" {
  with_server(() => {
    arrive("ann")
    expect say("ann", "follow a.b") == "! That isn't a name.\n"
  })
}

test "the list of games shows the 50 leaders who have waited longest" {
  with_server(() => {
    var listed = "Waiting for a follower:\n"
    for number in reverse 10..=61 {
      arrive("p{number}")
      _ = say("p{number}", "lead 2")
      if number >= 12 { listed.add("  p{number}, on map 2\n") }
    }

    expect say("p10", "games") == "{listed}  and 2 more\n"
  })
}

test "a player is in one game at a time" {
  with_server(() => {
    pair_up("ann", "bob")
    arrive("cy")
    expect say("cy", "leave") == "! You aren't in a game. Type lead or follow.\n"
    expect say("cy", "follow ann") == "! ann isn't waiting for a follower.\n"
    _ = say("cy", "lead")
    for name in ["ann", "bob", "cy"] {
      for line in ["lead 2", "follow cy"] {
        expect say(name, line) == "! You're in a game. Type leave first.\n"
      }
    }
  })
}

test "when either player leaves or drops out, the other is told and can play again" {
  with_server(() => {
    pair_up("ann", "bob")
    (leaver, stayer) = each(("ann", "bob"), ("bob", "ann"))
    if each(true, false) {
      close(leaver)
    } else {
      expect say(leaver, "leave").starts_with("You left")
    }

    expect hear(stayer).starts_with("{leaver} left, so the game is over.")
    expect say(stayer, "games").starts_with("Nobody is waiting")
    expect say(stayer, "lead 2").starts_with("Map 2.")
  })
}

test "of several players who follow one leader at once, one gets the place" {
  with_server(() => {
    for name in ["ann", "f0", "f1", "f2"] { arrive(name) }
    _ = say("ann", "lead")
    replies = simulate(only: [], () => tasks.map_index(3, i => say("f{i}", "follow ann")))
    expect replies.count(reply => reply.starts_with("You follow ann")) == 1
    expect replies.count(reply => reply == "! ann isn't waiting for a follower.\n") == 2
  })
}
