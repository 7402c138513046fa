// Follow My Taps: a game for pairs of players, who connect with any line-by-line client.
import cli
import net
import shared_state
import system
import tasks
import server/listener
import server/saved_state
import ./atlas
import ./board
import ./colony { Shared }
import ./game
import ./pictures
import ./scores { database }
import ./talk

// Nothing gets onto a board except a trip that was earned, on the map that has that number.
claim never uses saved_state.Database.change except [scores.record]
claim never uses board.Board.enter except [scores.Scores.enter, board.Board.follows_from]
claim never uses atlas.Puzzle.checked except [atlas.make]

// The whole map is drawn only for someone who starts to lead, or in a move that privacy.stet
// covers.
claim never uses pictures.overview except [
  colony.Colony.lead,
  game.Game.play_leader,
  game.Game.release,
]

type Pace = Duration where it >= 1ms, "must be at least 1ms"

data Options is cli.Cli {
  listen: net.Address,  // where players connect
  data: cli.File?,      // the folder that holds the scores (data by default)
  pace: Pace = 1500ms,  // how long a pair takes over each step
}

// The exit code is 2 for a bad option, 3 if the data is in use, 4 if it's damaged, and 1 for any
// other failure.
fn main() {
  system.private_file_modes()
  options = cli.read<Options>("follow-my-taps")
  data: Path = options.data?.path() else "data"
  with saved_state.Store = database.open_in(data, saved_state.Options {}), Shared = colony.new() {
    database.upkeep().run(() => serve(options))
  }
}

fn serve(options: Options) {
  has_listened = listener.serve(
    options.listen.host,
    options.listen.port,
    talk.options,
    port => Console.line("listening on {options.listen.line_with_port(port)}"),
    connection => talk.handle_connection(edit connection),
    talk.send_goodbye,
    background: () => keep_pace(options.pace),
  )
  if not has_listened { tasks.quit(1) }
}

// On each beat, every pair that's on the move takes a step.
fn keep_pace(pace: Pace) {
  while tasks.sleep(pace) is :woke {
    for host in shared_state.read(Shared, state => state.moving_hosts()) {
      tasks.isolated(
        () => shared_state.change(Shared, (state, tx) => state.advance(edit tx, host))
      ) catch why {
        Log.line("a pair couldn't take its step: {why}")
      }
    }
  }
}
