// The tandem run, in which the leader steers and the follower can tap.
import tasks
import server/scenarios { wait }
import ./helpers { arrive, hear, pair_up, say, step_lines, with_server }

with scenarios

test "a pair takes a step on each beat, and stops at the end of the path" {
  with_server(() => {
    pair_up("ann", "bob")
    expect say("ann", "walk e s2").ends_with("On your way.\n")
    wait(10s)
    expect hear("bob") == """
      Step 1: Straight on, onto bare earth. (ahead: ROCK)
      Step 2: Turn right, onto bare earth.
      Step 3: Straight on, onto bare earth.
      Your leader stops.

      """
    expect hear("ann") == "You've come to the end of your path, after 3 steps. Where next?\n"

    expect say("ann", "walk e2") == "! Step 2 of that path hits a rock, so none of it was added.\n"
    _ = say("ann", "walk s2 e8")
    wait(20s)
    expect hear("bob")
      .contains("Step 13: Straight on, onto the food. (ahead: TWIG, right: ROCK)\nFood! ")
    expect hear("ann").starts_with("You reach the food in 13 steps.")
  })
}

test "a tap holds the pair until the follower says go" {
  with_server(() => {
    pair_up("ann", "bob")
    _ = say("ann", "walk e s4 e8")
    wait(5s)
    before = say("bob", each("tap", ""))
    expect before.ends_with("Type go when you're ready.\n") and 0 < step_lines(before).size < 13
    expect hear("ann").starts_with("Tap tap!")

    expect say("ann", "go") == "! Only the follower can do that.\n"
    expect say("ann", "home") == "! Your follower has tapped. Wait for their go.\n"
    wait(1m)
    expect hear("bob") == ""

    resumed = say("bob", "go")
    wait(20s)
    expect step_lines(before + resumed + hear("bob")).size == 13
  })
}

test "a path that's chosen during a pause waits for go, and the follower hears nothing of it" {
  with_server(() => {
    pair_up("ann", "bob")
    _ = say("bob", "tap")
    expect say("ann", "walk e s4 e8").ends_with("You'll set off when your follower says go.\n")
    expect say("ann", "walk e")
      == "! Your path already ends at the food. Type home to start again.\n"
    wait(10s)
    expect hear("bob") == ""

    resumed = say("bob", "go")
    wait(1m)
    expect step_lines(resumed + hear("bob")).size == 13
  })
}

test "when a tap and a path are sent at once, no step follows the tap" {
  with_server(() => {
    simulate(only: [], () => {
      pair_up("ann", "bob")
      (_, heard) = tasks.all(() => say("ann", "walk e s4 e8"), () => say("bob", "tap"))
      wait(10s)
      expect heard.ends_with("Type go when you're ready.\n") and hear("bob") == ""
    })
  })
}

test "only a leader sees the map or steers, and only with a follower" {
  with_server(() => {
    pair_up("ann", "bob")
    for line in ["map", "hint", "walk e", "stop", "home"] {
      expect say("bob", line) == "! Only the leader can do that.\n"
    }

    arrive("cy")
    expect say("cy", "") == ""
    _ = say("cy", "lead")
    expect say("cy", "walk e") == "! Wait for a follower before you set off.\n"
  })
}

test "a leader can stop short, and start again from the nest" {
  with_server(() => {
    pair_up("ann", "bob")
    _ = say("ann", "walk e s4 e8")
    wait(3s)
    _ = say("ann", "stop")
    wait(30s)
    expect hear("bob").ends_with("Your leader stops.\n")
    expect say("ann", "home").contains("# > . #")
    expect hear("bob").ends_with("facing up, on the nest.\n")
  })
}
