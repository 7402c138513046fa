// What each player is shown of the meadow.
import ./meadow { Ground, Landmark, Meadow, Place, Pose, Turn }
import ./sight { Glimpse, Spot, Surroundings }

fn symbol(ground: Ground) -> Str {
  match ground {
    :bare => "."
    :rock => "#"
    :landmark(landmark) => landmark.symbol
  }
}

fn framed(rows: [List<Text>]) -> Text { rows.map(row => "  " + row.join(" ")).join("\n") }

pub fn legend() -> Text {
  landmarks = Landmark.all.map(landmark => "{landmark.symbol} {landmark.name}").join("  ")
  "  N nest  F food  # rock  {landmarks}"
}

// ## For the leader

// The whole map. A route is drawn in stars, and the landmarks on it in capitals.
pub fn overview(field: Meadow, route: [Place], ant: Pose?) -> Text {
  var rows = List.filled(meadow.height + 2, List<Text>.filled(meadow.width + 2, "#"))
  for y in 0..meadow.height {
    for x in 0..meadow.width {
      rows[y + 1][x + 1] = overview_symbol(field, route, ant, Place { x, y })
    }
  }

  framed(rows)
}

fn overview_symbol(field: Meadow, route: [Place], ant: Pose?, place: Place) -> Text {
  if place == field.food { return "F" }
  if ant is some(pose) and pose.place == place { return pose.heading.arrow }
  if place == field.nest { return "N" }
  ground = field.ground(place)
  if not route.has(place) { return symbol(ground) }
  if ground is :bare { "*" } else { symbol(ground).upper_ascii() }
}

// ## For the follower, who is shown nothing of the meadow but a Glimpse

// What a follower sees when it stops to look.
pub fn close_up(seen: Glimpse) -> Text {
  var rows = seen.rows.map(row => row.map(spot => Text(spot_symbol(spot))))
  rows[rows.size / 2][rows.size / 2] = "^"
  "{framed(rows)}\nYou're the ^, facing up, on {spot_name(seen.at(0, 0))}."
}

// What a follower notices without stopping.
pub fn stride(turn: Turn, seen: Surroundings) -> Text {
  var words: Text = "{turn_name(turn)}, onto {spot_name(seen.underfoot)}."
  nearby = [("ahead", seen.ahead), ("left", seen.left), ("right", seen.right)]
    .filter(((_, spot)) => spot is not :ground(:bare))
    .map(((side, spot)) => Text("{side}: {spot_name(spot)}"))
  if not nearby.is_empty() { words.add(" ({nearby.join(", ")})") }
  words
}

// A lone ant's step into a rock, which goes nowhere.
pub fn bump(turn: Turn) -> Text {
  "{turn_name(turn)}, and bump into {spot_name(:ground(:rock))}."
}

fn turn_name(turn: Turn) -> Text {
  if turn is :straight { "Straight on" } else { "Turn {turn.name}" }
}

fn spot_symbol(spot: Spot) -> Str {
  match spot {
    :nest => "N"
    :food => "F"
    :ground(ground) => symbol(ground)
  }
}

// The things that a rule can name are in capitals, to stand out as they scroll by.
fn spot_name(spot: Spot) -> Text {
  match spot {
    :nest => "the nest"
    :food => "the food"
    :ground(:bare) => "bare earth"
    :ground(:rock) => "ROCK"
    :ground(:landmark(landmark)) => landmark.name.upper_ascii()
  }
}
