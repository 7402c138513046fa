// The state that all connections share: who is here, who plays with whom, and what each has yet to
// be sent.
import shared_state { KeyQueue, Queue, SharedState, Table, Tx, Visitor }
import tasks
import ./atlas { Puzzle }
import ./command { Move, Name, Role, refuse }
import ./game { Game, News, Question, Thought }
import ./help
import ./scores { Finish }

const max_outbox_size = 64 << 10  // A player who falls further behind than this is disconnected.
const max_listed = 50

pub shared port Shared = SharedState<Colony>

// If `is_last` is set, the connection ends once the text has been sent.
pub data Outbox { text: Text = "", is_last: Bool = false }

data Player {
  typed_at: MonotonicTime,  // When the player last typed, or their partner at the time did.
  outbox: Outbox = Outbox {},
  host: Name? = none,   // Whoever started the game that the player is in, which may be the player.
  saving: Int? = none,  // The number of the save that a follower is waiting for.
}

// A part that has no name is the old ant's, or is waiting for a follower.
data Pair { game: Game, leader: Name? = none, follower: Name? = none }

fn Pair.members(self) -> List<Name> { [@leader, @follower].filter_map(member => member) }

// The number tells a follower's trip from one that an earlier holder of their name left behind.
pub data Save { number: Int, finish: Finish }

pub type Colony {
  players: Table<Name, Player> = Table(),
  pairs: Table<Name, Pair> = Table(),    // By the host's name.
  waiting: KeyQueue<Name> = KeyQueue(),  // The leaders who have no follower yet.
  asking: KeyQueue<Name> = KeyQueue(),   // The leaders whose old ant has yet to start thinking.
  saves: Queue<Save> = Queue(),          // The trips that have yet to be handed to the store.
  save_count: Int = 0,
}

fn Colony.visit_tables(edit self, edit visitor: Visitor) {
  @players.visit(edit visitor)
  @pairs.visit(edit visitor)
  @waiting.visit(edit visitor)
  @asking.visit(edit visitor)
  @saves.visit(edit visitor)
}

pub fn new() -> SharedState<Colony> { shared_state.new(Colony {}, Colony.visit_tables) }

// ## Messages

pub fn output_added(name: Name) -> tasks.Notify { any_output_added.derive_from_text(name) }

const any_output_added = tasks.Notify.new()

pub fn Colony.tell(edit self, edit tx: Tx, name: Name, message: Str) {
  edit outbox = @players.at_to_edit(name).outbox
  if outbox.is_last or message.is_empty() { return }
  outbox.is_last = outbox.text.size + message.size > max_outbox_size
  outbox.text.add(if outbox.is_last { "You fell too far behind. Goodbye." } else { message })
  outbox.text.add("\n")
  tx.wake_all(output_added(name))
}

fn Colony.tell_pair(edit self, edit tx: Tx, host: Name, news: News) {
  // Nobody but the leader is sent the leader's news, which may show the whole map.
  spec pair = (old @pairs).at(host)

  claim before Colony.tell(_, _, name, message) { pair.leader == name or message == news.follower }

  if @pairs.at(host).leader is some(leader) { @tell(edit tx, leader, news.leader) }
  if @pairs.at(host).follower is some(follower) { @tell(edit tx, follower, news.follower) }
}

pub fn Colony.has_output(self, name: Name) -> Bool { @players.at(name).outbox.text != "" }

pub fn Colony.take_outbox(edit self, name: Name) -> Outbox {
  replace(edit @players.at_to_edit(name).outbox, Outbox {})
}

// ## Coming and going

// Returns false if the name is taken.
pub fn Colony.arrive(edit self, name: Name, now: MonotonicTime) -> Bool {
  if @players.has(name) { return false }
  @players.put(name, Player { typed_at: now })
  true
}

pub fn Colony.depart(edit self, edit tx: Tx, name: Name) {
  if not @players.has(name) { return }  // A cleanup may run twice.
  if @players.at(name).host is some(host) { @break_up(edit tx, host, name) }
  @players.remove(name)
}

// What either partner types counts for both.
pub fn Colony.note_typing(edit self, name: Name, now: MonotonicTime) {
  members = if @players.at(name).host is some(host) { @pairs.at(host).members() } else { [name] }
  for member in members { @players.at_to_edit(member).typed_at = now }
}

pub fn Colony.typed_at(self, name: Name) -> MonotonicTime { @players.at(name).typed_at }

pub fn Colony.roll_call(self) -> Text {
  listing(
    "{@players.size().with_noun("ant", "ants")} here:",
    @players.keys().sorted(),
    name => name,
  )
}

fn listing(title: Str, names: [Name], describe: fn(Name) -> Text) -> Text {
  var lines: List<Text> = [title]
  for name in names.first_items(max_listed) { lines.push("  {describe(name)}") }
  if names.size > max_listed { lines.push("  and {names.size - max_listed} more") }
  lines.join("\n")
}

// ## Pairing up

pub fn Colony.open_games(self) -> Text {
  if @waiting.is_empty() {
    return "Nobody is waiting for a follower. Type lead to start a game. {help.practice_tip}"
  }

  listing(
    "Waiting for a follower:",
    @waiting.keys(),
    name => "{name}, on map {@pairs.at(name).game.map_number()}",
  )
}

fn Colony.check_is_free(self, name: Name) {
  if @players.at(name).host is not none { refuse("You're in a game. Type leave first.") }
}

fn Colony.host_of(self, name: Name) -> Name {
  @players.at(name).host else refuse("You aren't in a game. Type lead or follow.")
}

pub fn Colony.lead(edit self, edit tx: Tx, name: Name, game: Game) {
  @check_is_free(name)
  @players.at_to_edit(name).host = name
  @pairs.put(name, Pair { game, leader: name })
  @waiting.push_back(name)
  @tell(edit tx, name, "{game.leader_view()}\nWaiting for someone to type: follow {name}")
}

// With no leader given, joins the one who has waited longest.
pub fn Colony.follow(edit self, edit tx: Tx, name: Name, wanted: Name?) {
  @check_is_free(name)
  leader = wanted
    else @waiting.first()
    else refuse("Nobody is waiting for a follower. {help.practice_tip}")
  if not @waiting.has(leader) { refuse("{leader} isn't waiting for a follower.") }
  @waiting.remove(leader)
  @players.at_to_edit(name).host = leader
  @pairs.at_to_edit(leader).follower = name
  @note_typing(name, @typed_at(name))  // The line that pairs them counts for both.
  @tell_pair(edit tx, leader, @pairs.at(leader).game.opening(leader, name))
}

pub fn Colony.practice(edit self, edit tx: Tx, name: Name, role: Role, puzzle: Puzzle) {
  @check_is_free(name)
  @players.at_to_edit(name).host = name
  game = Game(puzzle, practice: role)
  @pairs.put(name, match role {
    :leader => Pair { game, leader: name }
    :follower => Pair { game, follower: name }
  })

  @tell_pair(edit tx, name, game.practice_opening())
}

pub fn Colony.leave(edit self, edit tx: Tx, name: Name) { @break_up(edit tx, @host_of(name), name) }

// Ends the game for both players.
fn Colony.break_up(edit self, edit tx: Tx, host: Name, leaver: Name) {
  for member in @pairs.at(host).members() {
    @players.at_to_edit(member).host = none
    who: Str = if member == leaver { "You" } else { leaver }
    @tell(edit tx, member, "{who} left, so the game is over. Type lead or follow to play again.")
  }

  @pairs.remove(host)
  @waiting.remove(host)
  @asking.remove(host)
}

// ## Playing

pub fn Colony.is_following(self, name: Name) -> Bool {
  @players.at(name).host is some(host) and @pairs.at(host).follower == name
}

pub fn Colony.play(edit self, edit tx: Tx, name: Name, move: Move) {
  host = @host_of(name)
  role: Role = if @is_following(name) { :follower } else { :leader }
  if move is :as_leader(:walk(_)) and @waiting.has(name) {
    refuse("Wait for a follower before you set off.")
  }

  edit game = @pairs.at_to_edit(host).game
  news = match (role, move) {
    (:leader, :as_leader(own)) => game.play_leader(own)
    (:leader, :as_follower(_)) => refuse("Only the follower can do that.")
    (:follower, :as_follower(own)) => game.play_follower(own)
    (:follower, :as_leader(wanted)) => game.ask_leader(wanted)
  }

  @tell_pair(edit tx, host, news)
  if news.feat is some(feat) {
    @queue_save(edit tx, Finish { leader: host, follower: name, feat })
  }
}

pub fn Colony.moving_hosts(self) -> List<Name> {
  @pairs.keys_where((_, pair) => pair.game.is_moving())
}

// Does nothing if the game has ended since the host was listed.
pub fn Colony.advance(edit self, edit tx: Tx, host: Name) {
  edit pair = @pairs.get_to_edit(host) else return
  news = pair.game.advance()
  if pair.game.question() is not none and not @asking.has(host) {
    @asking.push_back(host)
    tx.wake_all(question_added)
  }

  @tell_pair(edit tx, host, news)
}

// ## Saving trips

pub const save_added = tasks.Notify.new()

fn Colony.queue_save(edit self, edit tx: Tx, take finish: Finish) {
  @save_count += 1
  @players.at_to_edit(finish.follower).saving = @save_count
  @saves.push_back(Save { number: @save_count, finish })
  tx.wake_all(save_added)
}

pub fn Colony.next_save(edit self) -> Save? { @saves.pop_front() }

pub fn Colony.is_saving(self, name: Name) -> Bool { @players.at(name).saving is not none }

// Tells the follower unless they've hung up, and then the leader too unless they've left.
pub fn Colony.announce(edit self, edit tx: Tx, save: Save, message: Str) {
  finish = save.finish
  edit follower = @players.get_to_edit(finish.follower) else return
  if follower.saving != save.number { return }
  follower.saving = none
  @tell(edit tx, finish.follower, message)
  if @players.at(finish.follower).host == finish.leader { @tell(edit tx, finish.leader, message) }
}

// ## The old ant's thinking

pub const question_added = tasks.Notify.new()

// Takes the question that has waited longest, and skips those whose leader has gone home.
pub fn Colony.next_question(edit self) -> (Name, Question)? {
  loop {
    host = try @asking.pop_front()
    if @pairs.at(host).game.question() is some(question) { return (host, question) }
  }
}

// The host may have left or begun another game since the question was taken.
pub fn Colony.answer(edit self, edit tx: Tx, host: Name, thought: Thought) {
  edit pair = @pairs.get_to_edit(host) else return
  news = pair.game.hear_old_ant(thought)
  @tell_pair(edit tx, host, news)
}
