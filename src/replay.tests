import ./helpers { meadow_from, rulebook_from }

fn first_step(picture: [Str], rules: [Str]) -> Text {
  field = meadow_from(picture)
  next_step(field, rulebook_from(rules), lone_ant.hatch(field)).in_words()
}

test "a step is worded as a follower's is, and a bump names only its turn" {
  expect first_step(["Nm.", "Ft."], []) == "Straight on, onto MOSS. (left: ROCK, right: TWIG)"
  expect first_step(["N#", "F."], []) == "Straight on, and bump into ROCK."
  expect first_step(["N#", "F."], ["left at rock"]) == "Turn left, and bump into ROCK. [rule 1]"
}

test "a step names the rule that won, even if it changed nothing" {
  rules = ["left at moss", "left at rock", "straight at rock if calm", "back at rock if keen"]
  expect first_step(["N#", "F."], rules) == "Straight on, and bump into ROCK. [rule 3]"
}

test "a step names a mood only if it's a new one" {
  (mood, ending) = each(("calm", "[rule 1]"), ("wary", "[rule 1, now wary]"))
  expect first_step([".N#", ".F.", "..."], ["right at rock then {mood}"])
    == "Turn right, onto the food. {ending}"
}
