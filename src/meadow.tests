import ./helpers { meadow_from }

test "turns go by quarters, clockwise" {
  (heading, turn) = (each(Heading.all), each(Turn.all))
  expect Int(turned(heading, turn)) == (Int(heading) + Int(turn)) % 4
}

test "an ant senses the landmark under it, and a rock or the edge just ahead" {
  field = meadow_from(["Nm#", ".t."])
  on_moss = Place { x: 1, y: 0 }
  for (heading, is_rock_ahead) in [
    (Heading.north, true),
    (Heading.east, true),
    (Heading.south, false),
    (Heading.west, false),
  ] {
    expect field.sense(Pose { place: on_moss, heading })
      == Senses { underfoot: :moss, is_rock_ahead }
  }

  expect field.sense(field.start()) == Senses { underfoot: none, is_rock_ahead: false }
}
