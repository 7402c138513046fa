// What the follower can see: a few squares around it, turned so that ahead is up.
part sight_proofs

import ./meadow { Ground, Heading, Meadow, Place, Pose, turned }

const reach = 2
const span = 2 * reach + 1

pub type Offset = Int where -reach <= it <= reach

pub type Spot = nest | food | ground(Ground)

pub data Glimpse { rows: [[Spot; span]; span] }

pub fn Glimpse.at(self, ahead: Offset, right: Offset) -> Spot {
  @rows[reach - ahead][reach + right]
}

// What an ant notices without stopping: the squares under it, ahead of it and beside it.
pub data Surroundings { underfoot: Spot, ahead: Spot, left: Spot, right: Spot }

pub fn Glimpse.surroundings(self) -> Surroundings {
  Surroundings { underfoot: @at(0, 0), ahead: @at(1, 0), left: @at(0, -1), right: @at(0, 1) }
}

fn spot_at(field: Meadow, place: Place) -> Spot {
  if place == field.food { return :food }
  if place == field.nest { return :nest }
  :ground(field.ground(place))
}

// Returns none if that's off the edge.
fn place_from(pose: Pose, ahead: Offset, right: Offset) -> Place? {
  (forward, sideways) = (pose.heading, turned(pose.heading, :right))
  pose.place.moved(
    ahead * forward.dx + right * sideways.dx,
    ahead * forward.dy + right * sideways.dy,
  )
}

fn spot_from(field: Meadow, pose: Pose, ahead: Offset, right: Offset) -> Spot {
  spot_at(field, place_from(pose, ahead, right) else return :ground(:rock))
}

pub fn glimpse(field: Meadow, pose: Pose) -> Glimpse {
  claim every row in 0..span {
    every column in 0..span {
      result.rows[row][column] == spot_from(field, pose, reach - row, column - reach)
    }
  }

  var rows = [[Spot.nest; span]; span]
  for row in 0..span {
    for column in 0..span {
      rows[row][column] = spot_from(field, pose, reach - row, column - reach)
    }
  }

  Glimpse { rows }
}

// Whether someone who has stood at these places has had this one in view, and the four beside it.
pub fn has_seen_around(visited: [Place], place: Place) -> Bool {
  // So a step along a route that the pair walked is always told, and so is the first step off it.
  claim if visited.any(stood => stood.distance(place) <= 1) { result }

  has_seen(visited, place.x, place.y)
    and Heading.all.all(side => has_seen(visited, place.x + side.dx, place.y + side.dy))
}

// The square may be off the edge. That isn't known until it's been seen, like any other rock.
fn has_seen(visited: [Place], x: Int, y: Int) -> Bool {
  visited.any(place => (x - place.x).abs() <= reach and (y - place.y).abs() <= reach)
}
