import ./helpers { meadow_from, rulebook_from }

fn outcome(picture: [Str], lines: [Str]) -> (Ending, Int) {
  trip = walk(meadow_from(picture), rulebook_from(lines))
  (trip.ending, trip.steps())
}

test "an ant turns at a landmark, and at a rock" {
  expect outcome(["##F.", "N.m."], ["left at moss"]) == (:fed, 3)
  expect outcome(["N..", "##.", "F.."], ["right at rock"]) == (:fed, 6)
}

test "an ant with no rules is lost once it has pushed at a rock" {
  expect outcome(["N..", "F##"], []) == (:lost, 3)
}

test "an ant that circles is lost when it's back as it was" {
  expect outcome(["N.", "..", "F#"], ["right at rock"]) == (:lost, 5)
}

test "passing a place again with another heading isn't a loop" {
  expect outcome(["FN.."], ["back at rock"]) == (:fed, 5)
}

test "passing a place again with the same heading but another memory isn't a loop" {
  picture = ["Nm.", "#F#"]
  lines = ["back at rock", "back at rock if calm then keen", "back at rock if keen then wary"]
  expect outcome(picture, lines) == (:lost, 9)  // Step 9 repeats step 5, and not step 1.
  expect outcome(picture, lines + ["right at moss if wary"]) == (:fed, 6)
}

test "a step that's blocked counts, and can change the ant's mind" {
  lines = ["straight at rock then keen", "right at rock if keen"]
  expect outcome(["N", "F"], lines) == (:fed, 2)
}
