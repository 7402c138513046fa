// Handles one connection: it asks for a name, and then takes turns at sending the player's messages
// and answering their next line. Only this task writes to the socket, so a slow client delays
// nobody else.
//
// Once there's a name, answers and news both go through the player's outbox, which keeps them in
// order. Only a goodbye, and the two lines that hang_up.stet makes up, are written directly.
import net
import shared_state
import tasks
import server/listener
import ./colony { Shared }
import ./command { Command, Name }
import ./dispatch
import ./hang_up
import ./help
import ./silence
import ./throttle { Throttle }

const max_line_size = 1024
const goodbye = "Goodbye.\n"

pub const options: listener.Options = listener.Options {
  idle_timeout: silence.limit_at_name_prompt,
  shutdown_timeout: 4s,
  files_per_connection: 0,
  memory_per_connection: 160 << 10,  // A full outbox, and another that's being sent.
  limits: tasks.Limits { cpu: :per_slice(10s), memory: 16 << 20 },
}

// However the connection ends, its Visit is dropped, and that frees the name and ends its game.
unique type Visit { name: Name } cleanup depart(name)

fn depart(name: Name) {
  shared_state.change(Shared, (state, tx) => state.depart(edit tx, name))
}

pub fn handle_connection(edit connection: listener.Connection) {
  connection.send(help.banner)
  var pacing = Throttle()
  visit = ask_name(edit connection, edit pacing) else return connection.send(goodbye)
  dispatch.tell(visit.name, help.welcome(visit.name))
  converse(edit connection, edit pacing, visit.name)
}

// Returns none if the player quits.
fn ask_name(edit connection: listener.Connection, edit pacing: Throttle) -> Visit? {
  loop {
    connection.mark_idle()
    line = connection.read_line(max_line_size).utf8_lossy()
    pacing.wait_for_turn(edit connection)

    // Any other command's word is free to be a name.
    asked: Command? = command.parse(line) catch _ { none }
    if asked == :quit { return none }
    if asked == :help {
      connection.send("{help.commands}\n{help.name_prompt}\n")
      continue
    }

    name = command.parse_name(line) else {
      connection.send("! A name is 1 to {command.max_name_size} letters or digits. Try another.\n")
      continue
    }

    if shared_state.change(Shared, (state, _) => state.arrive(name, Clock.monotonic())) {
      return Visit { name }
    }

    connection.send("! Someone here has that name. Try another.\n")
  }
}

// Returns once the player has quit, or has fallen too far behind.
fn converse(edit connection: listener.Connection, edit pacing: Throttle, name: Name) {
  var watch = hang_up.Watch()
  loop {
    outbox = shared_state.change(Shared, (state, _) => state.take_outbox(name))
    connection.send(outbox.text)
    watch.note_sent(outbox.text)
    watch.probe_or_refuse_blanks(edit connection)
    if outbox.is_last { return }

    line = next_line(edit connection, name) else continue
    next = watch.time(() => answer(edit connection, edit pacing, name, line))
    if next is :quit { return connection.send(goodbye) }
  }
}

fn answer(
  edit connection: listener.Connection,
  edit pacing: Throttle,
  name: Name,
  line: Str,
) -> dispatch.Next {
  pacing.wait_for_turn(edit connection)
  next = dispatch.answer(name, line)
  if next is :carry_on { hang_up.wait_for_save(edit connection, name) }
  next
}

// Returns none if there's no whole line yet, so that messages needn't wait for one.
fn next_line(edit connection: listener.Connection, name: Name) -> Text? {
  connection.mark_idle()
  has_typed = silence.wait_for_typing(edit connection, name)
  if not has_typed or not is_line_over(connection.buffered()) { return none }
  connection.read_line(max_line_size).utf8_lossy()
}

// Whether the first line has ended or is too long already, so that `read_line` won't wait. That
// allows one more byte, for a carriage return.
fn is_line_over(input: [u8]) -> Bool { input.has('\n') or input.size > max_line_size + 1 }

pub fn send_goodbye(socket: net.Conn, reason: listener.EndReason) {
  message = match reason {
    :full => "The nest is full. Try again later.\n"
    :draining => "The server is stopping. Goodbye.\n"
    :idle => "You've been still for too long. Goodbye.\n"
    :too_long => "That line is too long. Goodbye.\n"
    :stopped(_) | :closed | :aborted => return
  }

  _ = Net.write(socket, message)
}
