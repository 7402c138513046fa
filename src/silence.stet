// Drops a caller who has typed nothing for too long.
import shared_state
import server/listener
import ./colony { Shared }
import ./command { Name }

// The listener keeps the first of these limits. It knows nothing of partners, whose typing counts
// too, so `wait_for_typing` keeps the second.
pub const limit_at_name_prompt = 5m
const limit_for_player = 1h

// Returns true once the player has typed something, even part of a line, or false if the wait
// ends without that, as when there's a message for them. Ends the connection if their time is up.
pub fn wait_for_typing(edit connection: listener.Connection, name: Name) -> Bool {
  connection.idle_timeout = forever
  event = connection.wait_for_more_input_or(
    colony.output_added(name),
    time_left(name),
    () => shared_state.read(Shared, state => state.has_output(name)),
  )

  if event is :input {
    shared_state.change(Shared, (state, _) => state.note_typing(name, Clock.monotonic()))
    return true
  }

  // Their partner may have typed during the wait.
  if time_left(name) <= 0s { fail listener.EndReason.idle }
  false
}

fn time_left(name: Name) -> Duration {
  shared_state.read(Shared, state => state.typed_at(name)) + limit_for_player - Clock.monotonic()
}
