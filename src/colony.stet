// The state that all connections share: who is here, and what each has yet to be sent.
import shared_state { SharedState, Table, Tx, Visitor }
import tasks
import ./command { Name }

const max_outbox_size = 64 << 10  // A player who falls further behind than this is disconnected.
const max_listed = 50

pub shared port Shared = SharedState<Colony>

// If `is_last` is set, the connection ends once the text has been sent.
pub data Outbox { text: Text = "", is_last: Bool = false }

data Player { outbox: Outbox = Outbox {} }

pub type Colony { players: Table<Name, Player> = Table() }

fn Colony.visit_tables(edit self, edit visitor: Visitor) { @players.visit(edit visitor) }

pub fn new() -> SharedState<Colony> { shared_state.new(Colony {}, Colony.visit_tables) }

// ## Messages

pub fn output_added(name: Name) -> tasks.Notify { any_output_added.derive_from_text(name) }

const any_output_added = tasks.Notify.new()

pub fn Colony.tell(edit self, edit tx: Tx, name: Name, message: Str) {
  edit outbox = @players.at_to_edit(name).outbox
  if outbox.is_last { return }
  outbox.is_last = outbox.text.size + message.size > max_outbox_size
  outbox.text.add(if outbox.is_last { "You fell too far behind. Goodbye." } else { message })
  outbox.text.add("\n")
  tx.wake_all(output_added(name))
}

pub fn Colony.has_output(self, name: Name) -> Bool { @players.at(name).outbox.text != "" }

pub fn Colony.take_outbox(edit self, name: Name) -> Outbox {
  replace(edit @players.at_to_edit(name).outbox, Outbox {})
}

// ## Coming and going

// Returns false if the name is taken.
pub fn Colony.arrive(edit self, name: Name) -> Bool {
  if @players.has(name) { return false }
  @players.put(name, Player {})
  true
}

pub fn Colony.depart(edit self, name: Name) { @players.remove(name) }

pub fn Colony.roll_call(self) -> Text {
  names = @players.keys().sorted()
  var lines: List<Text> = ["{names.size.with_noun("ant", "ants")} here:"]
  for name in names.first_items(max_listed) { lines.push("  {name}") }
  if names.size > max_listed { lines.push("  and {names.size - max_listed} more") }
  lines.join("\n")
}
