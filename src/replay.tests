import ./helpers { meadow_from, rulebook_from }

fn first_step(picture: [Str], rules: [Str]) -> Text {
  field = meadow_from(picture)
  next_step(field, rulebook_from(rules), lone_ant.hatch(field)).in_words()
}

test "a step is worded as a follower's is, and a bump names only its turn" {
  expect first_step(["Nm.", "Ft."], []) == "Straight on, onto MOSS. (left: ROCK, right: TWIG)"
  expect first_step(["N#", "F."], []) == "Straight on, and bump into ROCK."
  expect first_step(["N#", "F."], ["left at rock"]) == "Turn left, and bump into ROCK. [rule 1]"
}

test "a step names the rule that won, even if it changed nothing" {
  rules = ["left at moss", "left at rock", "straight at rock if calm", "back at rock if keen"]
  expect first_step(["N#", "F."], rules) == "Straight on, and bump into ROCK. [rule 3]"
}

test "a step names a mood only if it's a new one" {
  (mood, ending) = each(("calm", "[rule 1]"), ("wary", "[rule 1, now wary]"))
  expect first_step([".N#", ".F.", "..."], ["right at rock then {mood}"])
    == "Turn right, onto the food. {ending}"
}

fn retold(picture: [Str], rules: [Str], visited: [(Int, Int)]) -> Text {
  places = visited.map(((x, y)) => Place { x, y })
  Release { book: rulebook_from(rules), visited: places }.in_words(meadow_from(picture))
}

test "a trip is retold after its rules, with a number for each step or bump" {
  rules = ["straight at rock then keen", "right at rock if keen"]
  expect retold(["N", "F"], rules, [(0, 0)]) == """
    Rules (2 of 5):
      1. go straight at rock then keen
      2. turn right at rock if keen
    Step 1: Straight on, and bump into ROCK. [rule 1, now keen]
    Step 2: Turn right, onto the food. (ahead: ROCK, left: ROCK, right: ROCK) [rule 2]
    """
}

test "it stops before a step that would show an unseen square, even if the ant comes back" {
  // The moss is three squares from the nest, and the ant turns back at it to find the food.
  expect retold([".......", "FN..m..", "......."], ["back at moss"], [(1, 1)]) == """
    Rules (1 of 5):
      1. turn back at moss
    Step 1: Straight on, onto bare earth.
    At step 2 it goes beyond what you've seen, so the rest isn't told.
    """
}

test "a square counts as seen from two squares away, across and down" {
  picture = ["N....F", "......", "......"]
  (other_place, first_untold) = each(((2, 3), 2), ((2, 2), 3), ((2, 1), 4), ((3, 1), 5))
  expect retold(picture, [], [(0, 0), other_place]).contains("At step {first_untold} it goes")
}
