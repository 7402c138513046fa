// Follow My Taps: a game for pairs of players, who connect with any line-by-line client.
import cli
import cores
import net
import shared_state
import system
import tasks
import server/listener
import server/saved_state
import ./atlas
import ./board
import ./colony { Shared }
import ./game
import ./pictures
import ./scores { database }
import ./talk

// Nothing gets onto a board except a trip that was earned, on the map that has that number.
claim never uses saved_state.Database.change except [scores.record]
claim never uses board.Board.enter except [scores.Scores.enter, board.Board.follows_from]
claim never uses atlas.Puzzle.checked except [atlas.make]

// The whole map is drawn only for someone who starts to lead, in an answer that tells a follower
// nothing, or in a move that privacy_proofs.stet covers.
claim never uses pictures.overview except [
  colony.Colony.lead,
  game.Game.hear_old_ant,
  game.Game.play_leader,
  game.Game.practice_opening,
  game.Game.release,
]

type Pace = Duration where it >= 1ms, "must be at least 1ms"

data Options is cli.Cli {
  listen: net.Address,  // where players connect
  data: cli.File?,      // the folder that holds the scores (data by default)
  pace: Pace = 1500ms,  // how long a pair takes over each step
}

// The exit code is 2 for a bad option, 3 if the data is in use, 4 if it's damaged, and 1 for any
// other failure.
fn main() {
  system.private_file_modes()
  options = cli.read<Options>("follow-my-taps")
  data: Path = options.data?.path() else "data"
  with saved_state.Store = database.open_in(data, saved_state.Options {}), Shared = colony.new() {
    database.upkeep().run(() => serve(options))
  }
}

fn serve(options: Options) {
  has_listened = listener.serve(
    options.listen.host,
    options.listen.port,
    talk.options,
    port => Console.line("listening on {options.listen.line_with_port(port)}"),
    connection => talk.handle_connection(edit connection),
    talk.send_goodbye,
    background: () => {
      _ = tasks.all(() => keep_pace(options.pace), think_for_old_ants, save_trips)
    },
  )
  if not has_listened { tasks.quit(1) }
}

// On each beat, every pair that's on the move takes a step.
fn keep_pace(pace: Pace) {
  while tasks.sleep(pace) is :woke {
    for host in shared_state.read(Shared, state => state.moving_hosts()) {
      tasks.isolated(
        () => shared_state.change(Shared, (state, tx) => state.advance(edit tx, host))
      ) catch why {
        Log.line("a pair couldn't take its step: {why}")
      }
    }
  }
}

// The thinking is done on other threads, so that every game keeps its pace meanwhile.
fn think_for_old_ants() {
  tasks.workers(
    max_tasks: cores.count(),
    () => colony.question_added.wait_for_item(
      () => shared_state.change(Shared, (state, _) => state.next_question())
    ),
    ((host, question)) => {
      // This has no deadline, so it's given up only when the server stops.
      thought = cores.compute(() => question.ponder()) else return
      shared_state.change(Shared, (state, tx) => state.answer(edit tx, host, thought))
    },
  )
}

// A save can't be interrupted, so in a connection's own task, a slow disk would keep a player here
// after they had hung up.
fn save_trips() {
  tasks.workers(
    () => colony.save_added.wait_for_item(
      () => shared_state.change(Shared, (state, _) => state.next_save())
    ),
    save => {
      message = scores.record(save.finish)
      shared_state.change(Shared, (state, tx) => state.announce(edit tx, save, message))
    },
  )
}
