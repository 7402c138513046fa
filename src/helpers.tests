import ./meadow { Ground, Landmark, Meadow, Place }
import ./rulebook { Rulebook }

// Builds a meadow from a picture of its top left corner. The rest is rock.
pub fn meadow_from(picture: [Str]) -> Meadow {
  corner = Place { x: 0, y: 0 }
  var field = Meadow {
    rows: [[Ground.rock; meadow.width]; meadow.height],
    nest: corner,
    food: corner,
  }

  for y, row in picture {
    for x in 0..row.size {
      symbol = row[x..x + 1]
      if symbol == "#" { continue }
      if symbol == "N" { field.nest = Place { x, y } }
      if symbol == "F" { field.food = Place { x, y } }
      landmark = Landmark.all.first_where(kind => kind.symbol == symbol)
      field.rows[y][x] = if landmark is some(kind) { :landmark(kind) } else { :bare }
    }
  }

  field
}

pub fn rulebook_from(lines: [Str]) -> Rulebook {
  var book = Rulebook()
  for line in lines {
    expect book.write(rulebook.parse_rule(line.words().list()) else panic("that isn't a rule"))
  }

  book
}
