import ./atlas { Puzzle }
import ./board { Entry, Score }
import ./meadow { Ground, Heading, Landmark, Meadow, Place, turned }
import ./rulebook { Rulebook }

// Builds a meadow from a picture of its top left corner. The rest is rock.
pub fn meadow_from(picture: [Str]) -> Meadow {
  corner = Place { x: 0, y: 0 }
  var field = Meadow {
    rows: [[Ground.rock; meadow.width]; meadow.height],
    nest: corner,
    food: corner,
  }

  for y, row in picture {
    for x in 0..row.size {
      symbol = row[x..x + 1]
      if symbol == "#" { continue }
      if symbol == "N" { field.nest = Place { x, y } }
      if symbol == "F" { field.food = Place { x, y } }
      landmark = Landmark.all.first_where(kind => kind.symbol == symbol)
      field.rows[y][x] = if landmark is some(kind) { :landmark(kind) } else { :bare }
    }
  }

  field
}

pub fn rulebook_from(lines: [Str]) -> Rulebook {
  var book = Rulebook()
  for line in lines {
    expect book.write(rulebook.parse_rule(line.words().list()) else panic("that isn't a rule"))
  }

  book
}

// The rules have to solve it. None are needed if the food is straight ahead.
pub fn puzzle_from(picture: [Str], solution: [Str] = []) -> Puzzle {
  Puzzle.checked(1, meadow_from(picture), rulebook_from(solution))
    else panic("those rules don't reach the food")
}

// A path that goes out from the nest, comes back the same way, and then follows the hint.
pub fn detour_then_hint(puzzle: Puzzle, out: [Heading]) -> List<Heading> {
  out + out.reversed().map(heading => turned(heading, :back)) + puzzle.known_trip().path()
}

// A trip by the pair with that number.
pub fn entry(pair: Int, steps: Size, rules: Size = 3) -> Entry {
  Entry { leader: "l{pair}", follower: "f{pair}", score: Score { steps, rules } }
}
