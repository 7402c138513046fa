// Handles one connection. Replies and news both go through the player's outbox, and only this task
// writes to the socket, so they stay in order and a slow client delays nobody else.
import net
import shared_state
import tasks
import server/listener
import ./colony { Shared }
import ./command { Command, Name }
import ./dispatch
import ./help
import ./silence
import ./throttle { Throttle }

const max_line_size = 1024
const goodbye = "Goodbye.\n"

pub const options: listener.Options = listener.Options {
  idle_timeout: silence.limit_at_name_prompt,
  shutdown_timeout: 4s,
  files_per_connection: 0,
  memory_per_connection: 160 << 10,  // A full outbox, and another that's being sent.
  limits: tasks.Limits { cpu: :per_slice(10s), memory: 16 << 20 },
}

// However the connection ends, its Visit is dropped, and that frees the name and ends its game.
unique type Visit { name: Name } cleanup depart(name)

fn depart(name: Name) {
  shared_state.change(Shared, (state, tx) => state.depart(edit tx, name))
}

pub fn handle_connection(edit connection: listener.Connection) {
  connection.send(help.banner)
  var pacing = Throttle()
  visit = ask_name(edit connection, edit pacing) else return connection.send(goodbye)
  dispatch.tell(visit.name, help.welcome(visit.name))
  var probe = Probe {}
  loop {
    line = next_line(edit connection, edit probe, visit.name) else return
    since = Clock.monotonic()
    pacing.wait_for_turn(edit connection)
    if dispatch.answer(visit.name, line) is :quit { return connection.send(goodbye) }
    wait_for_save(edit connection, visit.name)
    probe.busy_time += Clock.monotonic() - since
  }
}

// Returns none if the player quits.
fn ask_name(edit connection: listener.Connection, edit pacing: Throttle) -> Visit? {
  loop {
    connection.mark_idle()
    line = connection.read_line(max_line_size).utf8_lossy()
    pacing.wait_for_turn(edit connection)

    // Any other command's word is free to be a name.
    asked: Command? = command.parse(line) catch _ { none }
    if asked == :quit { return none }
    if asked == :help {
      connection.send("{help.commands}\n{help.name_prompt}\n")
      continue
    }

    name = command.parse_name(line) else {
      connection.send("! A name is 1 to {command.max_name_size} letters or digits. Try another.\n")
      continue
    }

    if shared_state.change(Shared, (state, _) => state.arrive(name, Clock.monotonic())) {
      return Visit { name }
    }

    connection.send("! Someone here has that name. Try another.\n")
  }
}

// Sends the player's messages until a line arrives. Returns none if they've fallen too far behind.
fn next_line(edit connection: listener.Connection, edit probe: Probe, name: Name) -> Text? {
  loop {
    outbox = shared_state.change(Shared, (state, _) => state.take_outbox(name))
    probe.send(edit connection, outbox.text)
    if outbox.is_last { return none }

    connection.mark_idle()
    if silence.wait_for_typing(edit connection, name) and is_line_over(connection.buffered()) {
      return connection.read_line(max_line_size).utf8_lossy()
    }
  }
}

// Whether the first line has ended or is too long already, so that `read_line` won't wait. That
// allows one more byte, for a carriage return.
fn is_line_over(input: [u8]) -> Bool { input.has('\n') or input.size > max_line_size + 1 }

pub fn send_goodbye(socket: net.Conn, reason: listener.EndReason) {
  message = match reason {
    :full => "The nest is full. Try again later.\n"
    :draining => "The server is stopping. Goodbye.\n"
    :idle => "You've been still for too long. Goodbye.\n"
    :too_long => "That line is too long. Goodbye.\n"
    :stopped(_) | :closed | :aborted => return
  }

  _ = Net.write(socket, message)
}

// ## Noticing a hang-up
//
// A player's close waits behind their lines, and looks just like that of a client that has only
// finished sending. Nothing but writing tells them apart: the second write to a closed connection
// fails. So whatever keeps this task busy for long, it has to write something meanwhile.

const max_busy_time = 500ms
const max_quiet_save = 1s

// What has happened since the last write that was made for that reason. `busy_time` is how long the
// player's lines have taken, including their waits for a turn.
data Probe { busy_time: Duration = 0s, has_sent: Bool = false }

fn Probe.send(edit self, edit connection: listener.Connection, text: Str) {
  connection.send(text)
  if text != "" { @has_sent = true }
  if @busy_time < max_busy_time { return }

  // Every other line has an answer.
  if not @has_sent { connection.send("! That's too many blank lines.\n") }
  connection.flush()
  self = Probe {}
}

// A follower's next line waits until their trip's place has been announced.
fn wait_for_save(edit connection: listener.Connection, name: Name) {
  while not colony.output_added(name).wait_until(
    max_quiet_save,
    () => shared_state.read(Shared, state => not state.is_saving(name)),
  ) {
    if tasks.is_canceled() { fail listener.EndReason.aborted }
    if Net.peek(connection.socket) is :quiet { continue }  // No close is on its way.
    connection.send("Still saving that trip...\n")
    connection.flush()
  }
}
