// The ground that ants walk on, and what an ant can sense of it.

pub const width = 19
pub const height = 11

pub type Column = Int where 0 <= it < width
pub type Row = Int where 0 <= it < height

// The top left corner is (0, 0), and north is up.
pub data Place { x: Column, y: Row }

pub table Heading | dx: Int | dy: Int | arrow: Str {
  north           | 0       | -1      | "^"
  east            | 1       | 0       | ">"
  south           | 0       | 1       | "v"
  west            | -1      | 0       | "<"
}

pub type Turn = straight | right | back | left

pub table Landmark | symbol: Str {
  acorn            | "a"
  clover           | "c"
  moss             | "m"
  petal            | "p"
  twig             | "t"
}

pub type Ground = bare | rock | landmark(Landmark)

pub data Pose { place: Place, heading: Heading }

// All that a walking ant can tell about the world. The meadow's edge feels like a rock.
pub data Senses { underfoot: Landmark?, is_rock_ahead: Bool }

pub data Meadow { rows: [[Ground; width]; height], nest: Place, food: Place }

pub table turned(heading: Heading, turn: Turn) -> Heading {
  :north | :straight => :north
  :north | :right    => :east
  :north | :back     => :south
  :north | :left     => :west
  :east  | :straight => :east
  :east  | :right    => :south
  :east  | :back     => :west
  :east  | :left     => :north
  :south | :straight => :south
  :south | :right    => :west
  :south | :back     => :north
  :south | :left     => :east
  :west  | :straight => :west
  :west  | :right    => :north
  :west  | :back     => :east
  :west  | :left     => :south
}

// Returns none if that's off the edge.
pub fn Place.moved(self, dx: Int, dy: Int) -> Place? {
  Place { x: try Column.of(@x + dx), y: try Row.of(@y + dy) }
}

// The number of steps between two places, if there were no rocks.
pub fn Place.distance(self, other: Place) -> Int { (@x - other.x).abs() + (@y - other.y).abs() }

pub fn Meadow.ground(self, place: Place) -> Ground { @rows[place.y][place.x] }

// Every trip begins at the nest, facing east.
pub fn Meadow.start(self) -> Pose { Pose { place: @nest, heading: :east } }

// Returns where a step forward lands, or none if a rock or the edge is in the way.
pub fn Meadow.ahead(self, pose: Pose) -> Place? {
  // Nobody jumps, or steps onto a rock.
  claim if result is some(next) {
    pose.place.distance(next) == 1 and @ground(next) is not :rock
  }

  next = try pose.place.moved(pose.heading.dx, pose.heading.dy)
  if @ground(next) is :rock { none } else { next }
}

pub fn Meadow.sense(self, pose: Pose) -> Senses {
  // An ant senses its own square and the one that it faces, and nothing else.
  spec faced = pose.place.moved(pose.heading.dx, pose.heading.dy)

  claim result.is_rock_ahead == (if faced is some(next) { @ground(next) is :rock } else { true })
  claim every kind: Landmark {
    (result.underfoot == kind) == (@ground(pose.place) == :landmark(kind))
  }

  underfoot: Landmark? = if @ground(pose.place) is :landmark(landmark) { landmark } else { none }
  Senses { underfoot, is_rock_ahead: @ahead(pose) is none }
}
