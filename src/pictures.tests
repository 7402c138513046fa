import ./helpers { meadow_from }

test "the overview shows the route and the ant inside a border of rock" {
  field = meadow_from(["N.m.t", "#c.aF"])
  route = [Place { x: 1, y: 0 }, Place { x: 2, y: 0 }, Place { x: 2, y: 1 }]
  lines = overview(field, route, Pose { place: route[2], heading: :south })
    .lines()
    .map(line => Text(line))
  expect lines.size == 13
  expect lines[0] == "  # # # # # # # # # # # # # # # # # # # # #"
  expect lines[1] == "  # N * M . t # # # # # # # # # # # # # # #"
  expect lines[2] == "  # # c v a F # # # # # # # # # # # # # # #"
}

test "a close-up is turned so that ahead is up, and the edge looks like rock" {
  field = meadow_from(["N.m.t", "#c.aF", "p...."])
  seen = sight.glimpse(field, Pose { place: Place { x: 2, y: 0 }, heading: :east })
  expect close_up(seen) == """
      # # t F .
      # # . a .
      # # ^ . .
      # # . c .
      # # N # p
    You're the ^, facing up, on MOSS.
    """
}

test "a stride names what's underfoot, ahead and to each side" {
  field = meadow_from(["N.m.t", "#c.aF", "p...."])
  middle = sight.glimpse(field, Pose { place: Place { x: 2, y: 1 }, heading: :north })
  expect stride(:left, middle.surroundings())
    == "Turn left, onto bare earth. (ahead: MOSS, left: CLOVER, right: ACORN)"

  acorn = sight.glimpse(field, Pose { place: Place { x: 3, y: 1 }, heading: :west })
  expect stride(:straight, acorn.surroundings()) == "Straight on, onto ACORN."
}
