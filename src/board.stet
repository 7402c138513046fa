// One map's table of the best trips.
import server/store
import ./command { Name }

pub const places = 100

pub data Score { steps: Size, rules: Size }

// Fewer steps win, and then fewer rules.
pub fn Score.beats(self, other: Score) -> Bool {
  claim if @steps != other.steps { result == (@steps < other.steps) }
  claim if @steps == other.steps { result == (@rules < other.rules) }

  (@steps, @rules) < (other.steps, other.rules)
}

pub data Entry { leader: Name, follower: Name, score: Score }

fn Entry.is_same_pair(self, other: Entry) -> Bool {
  // A new partner makes a new pair, and so does swapping roles.
  claim result == ((@leader, @follower) == (other.leader, other.follower))

  @leader == other.leader and @follower == other.follower
}

pub type Board { pub readonly entries: List<Entry> = [] }
  claim @entries.size <= places

  // The best come first, and no pair has two places.
  // allow(slow-guard): a board has at most 100 entries
  claim every j in 0..@entries.size {
    every i in 0..j {
      not @entries[j].score.beats(@entries[i].score) and not @entries[i].is_same_pair(@entries[j])
    }
  }

pub Board is store.Row

pub fn Board.new() -> Board { Board {} }

// Places count from 1.
pub type Placing = placed(Int) | no_better_than_before(Int) | unplaced

pub fn Board.enter(edit self, entry: Entry) -> Placing {
  // A trip is turned away only if its pair has done as well before, or a full board all have.
  claim (result is :placed(_))
    == not ((old @entries).any(
      other => other.is_same_pair(entry) and not entry.score.beats(other.score)
    )
      or ((old @entries).size == places
        and (old @entries).all(other => not entry.score.beats(other.score))))
  claim if result is :placed(place) {
    1 <= place <= @entries.size and @entries[place - 1] == entry
  } else {
    @entries == old @entries
  }

  // A place is only ever lost to a better trip, so a tie goes to whoever was first.
  claim every i in 0..(old @entries).size {
    (i < @entries.size and @entries[i] == (old @entries)[i])
      or entry.score.beats((old @entries)[i].score)
  }

  // The trip goes in at its place, and the other pairs stay as they were, in the same order. So
  // nothing else appears, and another pair drops off only from the very last place.
  spec others = (old @entries).filter(other => not other.is_same_pair(entry))

  claim if result is :placed(place) {
    place - 1 <= others.size
      and @entries == (others[..place - 1] + [entry] + others[place - 1..]).first_items(places)
  }

  // A pair that has done as well before is told the place that it holds.
  claim if result is :no_better_than_before(place) {
    1 <= place <= @entries.size and @entries[place - 1].is_same_pair(entry)
  }

  claim if result is :unplaced { not @entries.any(other => other.is_same_pair(entry)) }

  own = @entries.find_where(other => other.is_same_pair(entry))
  if own is some(index) and not entry.score.beats(@entries[index].score) {
    return :no_better_than_before(index + 1)
  }

  index = @entries.find_where(other => entry.score.beats(other.score)) else @entries.size
  if index == places { return :unplaced }
  if own is some(previous) { _ = @entries.remove(previous) }
  @entries.insert(index, entry)
  @entries.truncate(places)
  :placed(index + 1)
}

// Returns the board as it would be once the trip had been entered.
pub fn Board.with_entry(self, entry: Entry) -> Board {
  var updated = copy self
  _ = updated.enter(entry)
  updated
}

// Whether entering one trip, or none, turns `before` into this board.
pub fn Board.follows_from(self, before: Board) -> Bool {
  self == before
    or @entries.any(entry => not before.entries.has(entry) and self == before.with_entry(entry))
}
