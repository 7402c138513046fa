// Proves that what the follower sees depends only on the squares near it. The server never runs
// this code.
part of sight

// Nothing that's more than two squares away, across or down, makes any difference to a glimpse.
pub proof fn far_squares_are_hidden(here: Meadow, there: Meadow, pose: Pose) {
  require every place: Place {
    if (place.x - pose.place.x).abs() <= 2 and (place.y - pose.place.y).abs() <= 2 {
      here.ground(place) == there.ground(place)
        and (place == here.food) == (place == there.food)
        and (place == here.nest) == (place == there.nest)
    }
  }

  claim glimpse(here, pose) == glimpse(there, pose)
}

// Whether two maps are the same within two squares, across and down, of each of these places.
pub spec fn look_alike(here: Meadow, there: Meadow, visited: [Place]) -> Bool {
  here.nest == there.nest and every stood in visited {
    every place: Place {
      if (place.x - stood.x).abs() <= 2 and (place.y - stood.y).abs() <= 2 {
        here.ground(place) == there.ground(place) and (place == here.food) == (place == there.food)
      }
    }
  }
}

pub proof fn seen_squares_agree(here: Meadow, there: Meadow, visited: [Place], pose: Pose) {
  require look_alike(here, there, visited), has_seen_around(visited, pose.place)

  claim here.sense(pose) == there.sense(pose)
  claim glimpse(here, pose).surroundings() == glimpse(there, pose).surroundings()

  // These are the only squares that an ant notices.
  prove spot_from(here, pose, 0, 0) == spot_from(there, pose, 0, 0)
  prove spot_from(here, pose, 1, 0) == spot_from(there, pose, 1, 0)
  prove spot_from(here, pose, 0, -1) == spot_from(there, pose, 0, -1)
  prove spot_from(here, pose, 0, 1) == spot_from(there, pose, 0, 1)
}
