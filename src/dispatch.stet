// Carries out a player's commands. Each answer or refusal goes to their outbox, and nothing here
// touches a connection.
import cores
import shared_state
import ./atlas { MapNumber, Puzzle }
import ./colony { Shared }
import ./command { Command, Move, Name, refuse }
import ./game { Game }
import ./help
import ./scores { database }

pub type Next = carry_on | quit

pub fn answer(name: Name, line: Str) -> Next {
  carry_out(name, command.parse(line)) catch refusal {
    tell(name, "! {refusal.reason}")
    Next.carry_on
  }
}

fn carry_out(name: Name, asked: Command) -> Next {
  match asked {
    :help => tell(name, help.commands)
    :who => tell(name, shared_state.read(Shared, state => state.roll_call()))
    :games => tell(name, shared_state.read(Shared, state => state.open_games()))
    :lead(number) => {
      puzzle = make_map(number)
      shared_state.change(Shared, (state, tx) => state.lead(edit tx, name, Game(puzzle)))
    }
    :follow(leader) =>
      shared_state.change(Shared, (state, tx) => state.follow(edit tx, name, leader))
    :practice(role, number) => {
      puzzle = make_map(number)
      shared_state.change(Shared, (state, tx) => state.practice(edit tx, name, role, puzzle))
    }
    :leave => shared_state.change(Shared, (state, tx) => state.leave(edit tx, name))
    :scores(none) => tell(name, database.state().records_in_words())
    :scores(some(map)) => tell(name, database.state().board_in_words(map))
    :quit => return :quit
    :blank => if shared_state.read(Shared, state => state.is_following(name)) {
      play(name, :as_follower(:tap))
    }
    :play(move) => play(name, move)
  }

  :carry_on
}

// Making a map takes a few milliseconds, which other players shouldn't have to wait for.
fn make_map(number: MapNumber) -> Puzzle {
  cores.compute(() => atlas.make(number)) else refuse("The server is busy. Try again.")
}

fn play(name: Name, move: Move) {
  shared_state.change(Shared, (state, tx) => state.play(edit tx, name, move))
}

pub fn tell(name: Name, message: Str) {
  shared_state.change(Shared, (state, tx) => state.tell(edit tx, name, message))
}
