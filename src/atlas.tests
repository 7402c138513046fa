import codec
import sha256
import ./pictures

test "every map can be made, and its known rules reach food that's far from the nest" {
  number = each(1..=map_count)
  puzzle = make(number)
  expect puzzle.number == number and puzzle.known_trip().ending is :fed
  expect puzzle.solution.rules.size <= if number <= 9 { 3 } else { 5 }
  expect puzzle.field.ground(puzzle.field.nest) is :bare
  expect puzzle.field.ground(puzzle.field.food) is :bare
  expect 12 <= puzzle.field.nest.distance(puzzle.field.food) and puzzle.par() <= 36
}

test "rules that get lost don't make a puzzle" {
  expect Puzzle.checked(1, make(1).field, Rulebook()) is none
}

expect moodless_rulebooks(2).size == 1 + 6 * 4 + 15 * 4 * 4

// If this fails, saved scores would be shown beside maps that they weren't earned on.
test "the maps never change" {
  drawn = List.filled_by(map_count, index => pictures.overview(make(index + 1).field, [], none))
  expect codec.hex(sha256.sha256(drawn.join("\n"))[..8]) == "06d64d6fddc05ea2"
}
