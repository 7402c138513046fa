import ./helpers { meadow_from, rulebook_from }

fn along_the_top(columns: [Int]) -> List<Place> { columns.map(x => Place { x, y: 0 }) }

test "a bump is a step of the ant's, and not of the route's" {
  field = meadow_from(["FN."])
  book = rulebook_from(["straight at rock then keen", "back at rock if keen"])
  route = along_the_top([2, 1, 0])
  expect keeps_to(field, route, book, 2, 1) and keeps_to(field, route, book, 4, 3)
  expect not keeps_to(field, route, book, 3, 3) and not keeps_to(field, route, book, 5, 3)
}

test "an ant keeps to nothing more once it has strayed or is lost" {
  field = meadow_from(["N.#F"])
  book = rulebook_from(["back at rock"])
  expect keeps_to(field, along_the_top([1, 0, 1, 0]), book, 3, 3)
  expect not keeps_to(field, along_the_top([1, 0, 1, 0]), book, 4, 4)
  expect not keeps_to(field, along_the_top([1, 2]), book, 2, each(1, 2))
}
