// Notices that a player has hung up, even while their connection's task is busy.
//
// A player's close waits behind their lines, and looks just like that of a client that has only
// finished sending. Nothing but writing tells them apart: the second write to a closed connection
// fails, and that ends the task. So whatever keeps the task busy for long, it has to write
// something meanwhile. Where there's nothing else to write, this module makes up a line, and sends
// it at once and not by the outbox.
import net
import shared_state
import tasks
import server/listener
import ./colony { Shared }
import ./command { Name }

// ## During a flood of lines

const max_busy_time = 500ms

// How long the player's lines have taken since the last probe, and whether anything has been sent.
pub type Watch { busy_time: Duration = 0s, has_sent: Bool = false }

pub fn Watch.new() -> Watch { Watch {} }

// Counts the time that `work` takes as busy, waits included.
pub fn Watch.time<T, E>(edit self, work: fn() -> T fails E) -> T {
  since = Clock.monotonic()
  outcome = work()
  @busy_time += Clock.monotonic() - since
  outcome
}

pub fn Watch.note_sent(edit self, text: Str) {
  if text != "" { @has_sent = true }
}

// After enough busy time, makes sure that something is really written. Every line but a blank one
// has an answer, so if nothing has been sent, it's blank lines that are refused.
pub fn Watch.probe_or_refuse_blanks(edit self, edit connection: listener.Connection) {
  if @busy_time < max_busy_time { return }
  if not @has_sent { connection.send("! That's too many blank lines.\n") }
  connection.flush()
  self = Watch()
}

// ## During a slow save

const max_quiet_save = 1s

// A follower's next line waits until their trip's place has been announced. The verdict stays in
// their outbox until then, so the line that's written here comes before it.
pub fn wait_for_save(edit connection: listener.Connection, name: Name) {
  while not colony.output_added(name).wait_until(
    max_quiet_save,
    () => shared_state.read(Shared, state => not state.is_saving(name)),
  ) {
    if tasks.is_canceled() { fail listener.EndReason.aborted }
    if Net.peek(connection.socket) is :quiet { continue }  // No close is on its way.
    connection.send("Still saving that trip...\n")
    connection.flush()
  }
}
