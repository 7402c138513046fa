// One pair's game on one map: what each player may do, and what each is told.
import ./atlas { MapNumber, Puzzle }
import ./pictures
import ./rulebook
import ./sight { Glimpse }
import ./tandem { Tandem }

pub type Game { puzzle: Frozen<Puzzle>, run: Tandem }

// An empty text tells that player nothing.
pub data News { leader: Text = "", follower: Text = "" }

pub fn Game.new(take puzzle: Puzzle) -> Game {
  run = Tandem(puzzle.field)
  Game { puzzle: Frozen.of(puzzle), run }
}

pub fn Game.map_number(self) -> MapNumber { @puzzle.number }

pub fn Game.leader_view(self) -> Text {
  route = @run.walked + @run.plan.map(pose => pose.place)
  """
    Map {@puzzle.number}. Par is {@puzzle.par()} steps. You're the arrow, and north is up.
    {pictures.overview(@puzzle.field, route, @run.pose)}
    {pictures.legend()}
    """
}

fn Game.glimpse(self) -> Glimpse { sight.glimpse(@puzzle.field, @run.pose) }

pub fn Game.opening(self, leader: Str, follower: Str) -> News {
  News {
    leader: """
      {follower} is right behind you. Choose a path to F, as in: walk e4 n2 e3
      They get {rulebook.allowance} rules, so turn only on a landmark or in front of a rock.
      """,
    follower: """
      You follow {leader} on map {@puzzle.number}. Notice where they turn!
      {pictures.close_up(@glimpse())}
      {pictures.legend()}
      Press Enter to tap for a pause and a look around.
      """,
  }
}
