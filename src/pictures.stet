// What each player is shown of the meadow.
import ./meadow { Ground, Landmark, Meadow, Place, Pose }

fn symbol(ground: Ground) -> Str {
  match ground {
    :bare => "."
    :rock => "#"
    :landmark(landmark) => landmark.symbol
  }
}

fn framed(rows: [List<Text>]) -> Text { rows.map(row => "  " + row.join(" ")).join("\n") }

pub fn legend() -> Text {
  landmarks = Landmark.all.map(landmark => "{landmark.symbol} {landmark.name}").join("  ")
  "  N nest  F food  # rock  {landmarks}"
}

// The whole map, for the leader. A route is drawn in stars, and the landmarks on it in capitals.
pub fn overview(field: Meadow, route: [Place], ant: Pose?) -> Text {
  var rows = List.filled(meadow.height + 2, List<Text>.filled(meadow.width + 2, "#"))
  for y in 0..meadow.height {
    for x in 0..meadow.width {
      rows[y + 1][x + 1] = overview_symbol(field, route, ant, Place { x, y })
    }
  }

  framed(rows)
}

fn overview_symbol(field: Meadow, route: [Place], ant: Pose?, place: Place) -> Text {
  if place == field.food { return "F" }
  if ant is some(pose) and pose.place == place { return pose.heading.arrow }
  if place == field.nest { return "N" }
  ground = field.ground(place)
  if not route.has(place) { return symbol(ground) }
  if ground is :bare { "*" } else { symbol(ground).upper_ascii() }
}
