// Hearing the last ant's trip retold.
import tasks
import server/scenarios { wait }
import ./helpers {
  arrive, hear, lead_to_food, pair_up, prepare, say, short_rules, step_lines, view_from_nest, walk,
  with_server,
}

with scenarios

const fed_in_13 = "It finds the food in 13 steps! Par is 17.\n"

test "a replay retells the last release to the follower alone, until the next one" {
  with_server(() => {
    pair_up("ann", "bob")
    expect say("bob", "help").contains("\n  replay ")
    var lines = lead_to_food("ann", "bob")
    _ = say("bob", "{short_rules}\nrelease")
    _ = hear("ann")
    listed = say("bob", "rules")
    lines[1] = "Step 2: Turn right, onto bare earth. [rule 1, now keen]"
    lines[5] = "Step 6: Turn left, onto bare earth. (right: ROCK) [rule 2]"
    first = say("bob", "replay")
    expect lines.size == 13 and first == "{listed}{lines.join("\n")}\n{fed_in_13}"
    expect hear("ann") == ""

    _ = say("bob", "erase 1")
    _ = say("ann", "home\nwalk e s")
    wait(10s)
    _ = hear("bob")
    expect say("bob", "replay") == first

    _ = say("bob", "turn right at rock if calm then keen\nturn left at rock if keen then keen")
    _ = say("bob", "release")
    relisted = say("bob", "rules")
    lines[1] = "Step 2: Turn right, onto bare earth. [rule 2, now keen]"
    lines[5] = "Step 6: Turn left, onto bare earth. (right: ROCK) [rule 1]"
    expect say("bob", "replay") == "{relisted}{lines.join("\n")}\n{fed_in_13}"
  })
}

test "a lost ant's replay ends at the step that repeats" {
  with_server(() => {
    pair_up("ann", "bob")
    _ = lead_to_food("ann", "bob", "e w e s4 e8")
    _ = say("bob", "turn back at rock\nrelease")
    expect say("bob", "replay") == """
      Rules (1 of 5):
        1. turn back at rock
      Step 1: Straight on, onto bare earth. (ahead: ROCK)
      Step 2: Turn back, onto the nest. (ahead: ROCK) [rule 1]
      Step 3: Turn back, onto bare earth. (ahead: ROCK) [rule 1]
      It's lost in a loop: step 3 has the same place, heading and mood as step 1.

      """
  })
}

test "a bump takes a number in a replay" {
  with_server(() => {
    for name in ["ann", "bob"] { arrive(name) }
    _ = say("ann", "lead 15")
    _ = say("bob", "follow")
    _ = lead_to_food("ann", "bob", "e s e7 s n s e4")
    _ = say("bob", "turn right at clover\nturn left at petal\nturn right at twig then keen")
    _ = say("bob", "turn back at twig if keen then wary\nturn back at twig if wary then calm")
    _ = say("bob", "release")
    lines = step_lines(say("bob", "replay"))
    expect lines.size == 17
    expect lines[11] == "Step 12: Turn back, onto TWIG. (right: ROCK) [rule 5, now calm]"
    expect lines[12] == "Step 13: Turn right, and bump into ROCK. [rule 3, now keen]"
    expect lines[13] == "Step 14: Turn back, onto bare earth. [rule 4, now wary]"
  })
}

test "the old ant's follower gets a replay, which leaves the pause and the board alone" {
  with_server(() => {
    arrive("bob")
    resumed = say("bob", "practice follow 1\ngo")
    wait(30s)
    var lines = step_lines(resumed + hear("bob"))
    _ = say("bob", "turn left at rock\nturn back at twig\nrelease\nhome")
    for (step, rule) in [(2, 1), (4, 2), (10, 1)] { lines[step - 1].add(" [rule {rule}]") }
    expect lines.size == 17
    expect say("bob", "replay")
      == "Rules (2 of 5):\n  1. turn left at rock\n  2. turn back at twig\n"
        + "{lines.join("\n")}\nIt finds the food in 17 steps! Par is 17.\n"

    wait(1m)
    expect say("bob", "tap") == "{view_from_nest[1..]}You're the ^, facing up, on the nest.\n"
    expect say("bob", "scores 1") == "No lone ant has found the food on map 1 yet.\n"
  })
}

test "a replay is refused before a game's first release, and to all but a follower" {
  with_server(() => {
    too_soon = "! Release an ant first.\n"
    pair_up("ann", "bob")
    expect say("bob", "replay") == too_soon
    expect say("bob", "release").starts_with("! ") and say("bob", "replay") == too_soon
    _ = lead_to_food("ann", "bob")
    _ = say("bob", short_rules)
    expect say("bob", "replay") == too_soon

    _ = say("bob", "release")
    _ = hear("ann")
    expect say("ann", "replay") == "! Only the follower can do that.\n"
    _ = say("ann", "leave\nlead")
    _ = hear("bob")
    expect say("bob", "replay") == "! You aren't in a game. Type lead or follow.\n"
    _ = say("bob", "follow")
    expect say("bob", "replay") == too_soon

    _ = say("ann", "leave\npractice lead")
    expect walk("ann", "e s4 e8").contains("A new ant sets out")
    expect say("ann", "replay") == "! Only the follower can do that.\n"
  })
}

test "a stray ant is followed only over ground that the follower had seen at its release" {
  with_server(() => {
    // The ant turns north at the first rock, where the pair turned south.
    prepare("ann", "bob", "turn left at rock")
    verdict = say("bob", "release").lines()[1]
    first = say("bob", "replay")
    expect first == """
      Rules (1 of 5):
        1. turn left at rock
      Step 1: Straight on, onto bare earth. (ahead: ROCK)
      Step 2: Turn left, onto bare earth. (ahead: TWIG, right: MOSS) [rule 1]
      At step 3 it goes beyond what you've seen, so the rest isn't told.
      {verdict}

      """

    // Seeing more doesn't alter that replay, but the next ant's goes further.
    _ = say("ann", "home\nwalk e n3")
    wait(10s)
    _ = say("ann", "home")
    _ = hear("bob")
    expect say("bob", "replay") == first
    _ = say("bob", "release")
    expect say("bob", "replay").contains("\nAt step 6 it goes beyond what you've seen")
  })
}

test "a replay is the same on the move, whatever the leader does at once, and loses no step" {
  with_server(() => {
    prepare("ann", "bob", "{short_rules}\nrelease")
    retold = say("bob", "replay")
    (_, heard) = simulate(
      only: [],
      () => tasks.all(() => say("ann", "home\nwalk e s4 e8"), () => say("bob", "replay")),
    )
    wait(5s)
    midway = say("bob", "replay")
    wait(30s)
    whole = heard + midway + hear("bob")
    expect whole.count(retold) == 2 and step_lines(whole.replace(retold, "")).size == 13
  })
}
