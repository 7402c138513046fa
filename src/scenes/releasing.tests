// Writing rules, and releasing an ant by them.
import server/scenarios { wait }
import ./helpers { arrive, hear, lead_to_food, pair_up, prepare, say, short_rules, with_server }

with scenarios

test "a follower is led to the food, mends its rules, and gets a lone ant there" {
  with_server(() => {
    pair_up("ann", "bob")
    expect say("bob", "release") == "! Your leader has to show you the food first.\n"
    _ = lead_to_food("ann", "bob")
    expect say("bob", "release") == """
      A new ant sets out by the rules alone...
      It's lost in a loop: step 2 has the same place, heading and mood as step 1.
      It left your leader's route at step 2.

      """

    expect say("bob", "turn right at rock") == "Rules (1 of 5):\n  1. turn right at rock\n"
    expect say("bob", "release").contains(
      "It finds the food in 35 steps! Par is 17.\nIt left your leader's route at step 6.\n"
    )
    expect hear("ann").contains("1. turn right at rock\n  # # #")

    expect say("bob", "erase 2") == "! There's no rule 2.\n"
    expect say("bob", "erase 1") == "Rules (0 of 5):\n"
    _ = say("bob", short_rules)
    expect say("bob", "release")
      .contains("It finds the food in 13 steps! Par is 17.\nIt never left your leader's route.\n")
    expect hear("ann").contains("It finds the food in 13 steps!")
  })
}

test "an ant that bumps into a rock and then goes on along the route hasn't left it" {
  with_server(() => {
    // The ant wastes step 2 on the first rock, turns right, and sticks at the second.
    prepare("ann", "bob", "straight at rock if calm then wary\nright at rock if wary then keen")
    expect say("bob", "release").ends_with("It left your leader's route at step 6.\n")

    _ = say("bob", "left at rock if keen")
    expect say("bob", "release")
      .contains("It finds the food in 14 steps! Par is 17.\nIt never left your leader's route.\n")
  })
}

test "there's no release until the pair has reached the food" {
  with_server(() => {
    pair_up("ann", "bob")
    _ = say("bob", short_rules)
    _ = say("ann", "walk e s4 e7")
    wait(30s)
    expect hear("bob").ends_with("(ahead: the food, right: ROCK)\nYour leader stops.\n")
    expect say("bob", "release") == "! Your leader has to show you the food first.\n"

    _ = say("ann", "walk e")
    wait(2s)
    expect say("bob", "release").contains("It finds the food in 13 steps!")
  })
}

test "home keeps the follower's rules and right to release" {
  with_server(() => {
    prepare("ann", "bob", short_rules)
    _ = say("ann", "home")
    expect hear("bob").starts_with("Your leader takes you back to the nest.")
    expect say("bob", "rules") == """
      Rules (2 of 5):
        1. turn right at rock if calm then keen
        2. turn left at rock if keen

      """
    expect say("bob", "release").contains("It finds the food in 13 steps!")
  })
}

test "a tap at the food holds the pair there until the follower says go" {
  with_server(() => {
    prepare("ann", "bob", short_rules)
    looked = say("bob", each("tap", ""))
    expect say("ann", "home").ends_with("! Your follower has tapped. Wait for their go.\n")
    expect looked.ends_with("facing up, on the food.\nType go when you're ready.\n")
    expect say("bob", "release").contains("It finds the food in 13 steps!")

    expect say("bob", "go") == "You're ready to go on.\n"
    _ = say("ann", "home")
    expect hear("bob").starts_with("Your leader takes you back to the nest.")
  })
}

test "the lone ant no longer obeys a rule that was erased" {
  with_server(() => {
    prepare("ann", "bob", "right at rock if calm then keen\nleft at rock\nback at rock if keen")
    expect say("bob", "release").contains("It's lost in a loop")
    expect say("bob", "erase 3").ends_with("2. turn left at rock\n")
    expect say("bob", "release").contains("It finds the food in 13 steps!")
  })
}

test "a sixth rule, or a number that's no rule's, is refused and changes nothing" {
  with_server(() => {
    arrive("ann")
    _ = say("ann", "practice follow 1")
    var listed = "Rules (5 of 5):\n"
    for index, landmark in ["acorn", "clover", "moss", "petal", "twig"] {
      _ = say("ann", "turn left at {landmark}")
      listed.add("  {index + 1}. turn left at {landmark}\n")
    }

    expect say("ann", "turn back at rock")
      == "! You have all 5 rules. Type erase and a number to make room.\n"
    expect say("ann", "erase two") == "! Give a rule's number.\n"
    expect say("ann", "erase 0") == "! There's no rule 0.\n"
    expect say("ann", "rules") == listed
  })
}
