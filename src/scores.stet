// The boards, which are all that the server saves.
import server/rules
import server/saved_state
import server/store
import ./atlas { MapNumber }
import ./board { Board, Entry, Placing, Score }
import ./command { Name }
import ./game { Feat }

pub type Scores { boards: store.Table<Int, Board> = store.Table(max_rows: atlas.map_count) }

pub Scores is store.Tables

pub Scores is saved_state.Stored {
  // A board is never removed, and changes only as `Board.enter` changes it.
  fn rules(before: Scores, after: Scores, edit tx: saved_state.Tx) {
    is_entered = after.boards.all_changes(before.boards, (_, old_board, new_board) => {
      new_board is some(ranked) and ranked.follows_from(old_board else Board())
    })

    kept_is_entered = tx.keeps_rule("a board changes only by entering a trip", is_entered)
    proved require kept_is_entered
  }
}

pub const database = saved_state.Database<Scores>.new()

// A pair's successful trip, which has yet to be entered on its map's board.
pub data Finish { leader: Name, follower: Name, feat: Feat }

fn Finish.entry(self) -> Entry {
  claim result.leader == @leader and result.follower == @follower and result.score == @feat.score

  Entry { leader: @leader, follower: @follower, score: @feat.score }
}

fn Scores.enter(edit self, finish: Finish) -> Placing {
  spec map = finish.feat.map
  spec entry = finish.entry()

  // The trip is entered on the board of the map that it was earned on, and no other board changes.
  claim board_of(self, map) == board_of(old self, map).with_entry(entry)
  claim @boards.differs_only_at(old @boards, map)

  // The place that's returned is the one that's saved.
  claim if result is :placed(place) { board_of(self, map).entries.get(place - 1) == entry }

  var updated = @boards.get(finish.feat.map) else Board()
  placing = updated.enter(finish.entry())
  if placing is :placed(_) { @boards.put(finish.feat.map, updated) }
  placing
}

spec fn board_of(scores: Scores, map: MapNumber) -> Board { scores.boards.row(map) else Board() }

// Enters a trip, and returns what to tell the pair. A place is announced only once it's on disk.
pub fn record(finish: Finish) -> Text {
  placing = database.change(rules.no_caller(), (scores, _) => scores.enter(finish)) catch e {
    Log.line("couldn't save a trip: {e}")
    return "! That trip may not have been saved. The follower can release again to retry."
  }

  (pair, map) = (pair_in_words(finish.entry()), finish.feat.map)
  match placing {
    :placed(1) => "A new record! {pair} take place 1 on map {map}."
    :placed(place) => "{pair} take place {place} on map {map}."
    :no_better_than_before(place) => "{pair} stay at place {place} on map {map}."
    :unplaced => "That isn't among the best {board.places} trips on map {map}."
  }
}

pub fn Scores.board_in_words(self, map: MapNumber) -> Text {
  ranked = @boards.get(map) else return "No lone ant has found the food on map {map} yet."
  var lines: List<Text> = ["Shortest trips on map {map}:"]
  for index, entry in ranked.entries { lines.push("  {index + 1}. {entry_in_words(entry)}") }
  lines.join("\n")
}

pub fn Scores.records_in_words(self) -> Text {
  if @boards.size() == 0 { return "No lone ant has found any food yet." }
  var lines: List<Text> = ["Records:"]
  for row in @boards.all() {
    best = row.value().entries.first() else panic("a board is saved only with an entry")
    lines.push("  Map {row.key()}: {entry_in_words(best)}")
  }

  lines.join("\n")
}

fn pair_in_words(entry: Entry) -> Text { "{entry.leader} and {entry.follower}" }

fn entry_in_words(entry: Entry) -> Text {
  Score { steps, rules: rule_count } = entry.score
  "{steps} steps, {rule_count.with_noun("rule", "rules")}, by {pair_in_words(entry)}"
}
