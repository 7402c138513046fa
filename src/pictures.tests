import ./helpers { meadow_from }

test "the overview shows the route and the ant inside a border of rock" {
  field = meadow_from(["N.m.t", "#c.aF"])
  route = [Place { x: 1, y: 0 }, Place { x: 2, y: 0 }, Place { x: 2, y: 1 }]
  lines = overview(field, route, Pose { place: route[2], heading: :south })
    .lines()
    .map(line => Text(line))
  expect lines.size == 13
  expect lines[0] == "  # # # # # # # # # # # # # # # # # # # # #"
  expect lines[1] == "  # N * M . t # # # # # # # # # # # # # # #"
  expect lines[2] == "  # # c v a F # # # # # # # # # # # # # # #"
}
