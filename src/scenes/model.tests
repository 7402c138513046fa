// Tries the server against a plain model of five players, which knows who is in which game and how
// their news begins. It shares no code with the server.
import server/scenarios { close, wait }
import ./helpers { arrive, hear, say, shows_far_squares, with_server }

with scenarios

pub type Player = ann | bob | cy | di | eve

pub type Act =
  | lead
  | follow_anyone
  | follow(Player)
  | practice_leading
  | practice_following
  | leave
  | drop_out
  | map
  | hint
  | walk
  | stop
  | home
  | tap
  | go
  | write
  | erase
  | release
  | replay

type Happening = act(Player, Act) | beat
type Happenings = List<Happening> where it.size <= 20

// In practice, the part that has no player is the old ant's.
pub data ModelGame {
  map: Int,
  leader: Player? = none,
  follower: Player? = none,
  is_practice: Bool = false,
  steps: Int = 0,
  planned: Int = 0,
  is_paused: Bool = false,
  has_rule: Bool = false,
  has_seen_food: Bool = false,
  rules_released: Int? = none,
}

// The games, oldest first.
pub data Model { games: List<ModelGame> = [] }

// How each player's news has to begin. Anyone who isn't listed has to hear nothing.
type Told = List<(Player, Text)>

fn map_of(host: Player) -> Int {
  if host is :cy { 2 } else { 1 }
}

pub fn Model.find(self, player: Player) -> Int? {
  @games.find_where(each => each.leader == player or each.follower == player)
}

pub fn Model.line(self, player: Player, act: Act) -> Text {
  match act {
    :lead => "lead {map_of(player)}"
    :follow_anyone => "follow"
    :follow(leader) => "follow {leader.name}"
    :practice_leading => "practice lead {map_of(player)}"
    :practice_following => "practice follow 1"
    :leave => "leave"
    :drop_out => panic("dropping out isn't a line")
    :map => "map"
    :hint => "hint"
    :walk => {
      // The pair paces between the nest and the square north of it.
      length = @find(player).map(at => @games[at].steps + @games[at].planned) else 0
      if length % 2 == 0 { "walk n s" } else { "walk s n" }
    }
    :stop => "stop"
    :home => "home"
    :tap => "tap"
    :go => "go"
    :write => "turn left at moss"
    :erase => "erase 1"
    :release => "release"
    :replay => "replay"
  }
}

pub fn Model.act(edit self, player: Player, act: Act) -> Told {
  at = @find(player) else return @act_alone(player, act)
  match act {
    :lead | :follow_anyone | :follow(_) | :practice_leading | :practice_following => [
      (player, "! You're in a game."),
    ]
    :leave | :drop_out => {
      ended = @games.remove(at)
      var told: Told = if act is :leave { [(player, "You left")] } else { [] }
      partner = if ended.leader == player { ended.follower } else { ended.leader }
      if partner is some(other) { told.push((other, "{player.name} left")) }
      told
    }
    :home if @games[at].leader is none => @games[at].lead_again(player)
    :map | :hint | :walk | :stop | :home => {
      if @games[at].leader != player { return [(player, "! Only the leader can do that.\n")] }
      @games[at].act_as_leader(player, act)
    }
    :tap | :go | :write | :erase | :release | :replay => {
      if @games[at].leader == player { return [(player, "! Only the follower can do that.\n")] }
      @games[at].act_as_follower(player, act)
    }
  }
}

fn Model.act_alone(edit self, player: Player, act: Act) -> Told {
  match act {
    :lead => {
      @games.push(ModelGame { map: map_of(player), leader: player })
      [(player, "Map {map_of(player)}.")]
    }
    :practice_leading => {
      @games.push(ModelGame { map: map_of(player), leader: player, is_practice: true })
      [(player, "Map {map_of(player)}.")]
    }
    :practice_following => {
      @games.push(ModelGame {
        map: 1,
        follower: player,
        is_practice: true,
        planned: 17,
        is_paused: true,
      })

      [(player, "You follow the old ant on map 1.")]
    }
    :follow_anyone | :follow(_) => {
      wanted: Player? = if act is :follow(named) { named } else { none }
      at = @games.find_where(
        each => each.is_waiting() and (wanted is none or wanted == each.leader)
      ) else return [(player, "! {if wanted is some(named) { named.name } else { "Nobody" }} is")]
      @games[at].follower = player
      leader = @games[at].leader else panic("a game that waits has a leader")
      [
        (player, "You follow {leader.name} on map {map_of(leader)}."),
        (leader, "{player.name} is right behind you."),
      ]
    }
    :drop_out => []
    else => [(player, "! You aren't in a game.")]
  }
}

fn ModelGame.is_waiting(self) -> Bool { @follower is none and not @is_practice }

// The old ant is told nothing.
fn to(listener: Player?, start: Str) -> Told {
  if listener is some(player) { [(player, start)] } else { [] }
}

fn ModelGame.lead_again(edit self, follower: Player) -> Told {
  if @is_paused { return [(follower, "! You're in a pause. Type go first.\n")] }
  self = ModelGame { ..self, steps: 0, planned: 17, is_paused: true }
  [(follower, "Your leader takes you back")]
}

fn ModelGame.act_as_leader(edit self, leader: Player, act: Act) -> Told {
  var told: Told = [(leader, if act is :hint { "  # # #" } else { "Map {@map}." })]
  match act {
    :walk if @is_waiting() => return [(leader, "! Wait for a follower")]
    :walk => @planned += 2
    :stop => {
      if @planned > 0 and @follower is some(follower) {
        told.push((follower, "Your leader stops.\n"))
      }

      @planned = 0
    }
    :home if @is_paused => return [(leader, "! Your follower has tapped.")]
    :home => {
      if @follower is some(follower) { told.push((follower, "Your leader takes you back")) }
      @steps = 0
      @planned = 0
    }
    else => {}
  }

  told
}

fn ModelGame.act_as_follower(edit self, follower: Player, act: Act) -> Told {
  match act {
    :tap if @is_paused => [(follower, "  ")]
    :tap => {
      @is_paused = true
      to(follower, "You tap")
        + to(@leader, "Tap tap! Your follower asks for a pause, after {@steps} ")
    }
    :go if @is_paused => {
      @is_paused = false
      to(follower, "You're ready") + to(@leader, "Your follower is ready")
    }
    :go => [(follower, "! You haven't asked for a pause.\n")]
    :write => {
      @has_rule = true
      [(follower, "Rules (1 of 5):\n  1. turn left at moss\n")]
    }
    :erase if @has_rule => {
      @has_rule = false
      [(follower, "Rules (0 of 5):\n")]
    }
    :erase => [(follower, "! There's no rule 1.\n")]
    :release if @has_seen_food => {
      @rules_released = Int(@has_rule)
      [(follower, "A new ant sets out")]
    }
    :replay => {
      count = @rules_released else return [(follower, "! Release an ant first.\n")]
      [(follower, "Rules ({count} of 5):\n")]
    }
    else => [(follower, "! Your leader has to show you the food first.\n")]
  }
}

fn Model.beat(edit self) -> Told {
  var told: Told = []
  for edit each in @games {
    if each.is_paused or each.planned == 0 { continue }
    each.steps += 1
    each.planned -= 1
    if each.leader is none and each.planned == 0 { each.has_seen_food = true }
    expect not each.is_waiting()
    told += to(each.follower, "Step {each.steps}: ")
    if each.planned == 0 {
      told += to(each.leader, "You've come to the end of your path")
    }
  }

  told
}

// Has it happen on both the server and the model, and compares what every player hears.
fn Model.compare(edit self, happening: Happening) {
  var heard = List.filled(Player.all.size, Text(""))
  told = match happening {
    :beat => {
      wait(1m, jumps: 2)
      @beat()
    }
    :act(player, act) => {
      if act is :drop_out {
        close(player.name)
        wait(200ms)
        arrive(player.name)
      } else {
        heard[Int(player)] = say(player.name, @line(player, act))
      }

      @act(player, act)
    }
  }

  for player in Player.all {
    news = heard[Int(player)] + hear(player.name)
    if told.first_where(((listener, _)) => listener == player) is some((_, start)) {
      expect news.starts_with(start)
    } else {
      expect news == ""
    }

    expect @games.any(each => each.leader == player) or not shows_far_squares(news)
  }
}

test "each player hears of their own game alone, and only leaders see a map" (
  happenings: Happenings,
) {
  // The commands take under a minute in all, so the pairs step only when the test waits for a beat.
  with_server(pace: 1m, () => {
    for player in Player.all { arrive(player.name) }
    two_pairs_set_off: List<Happening> = [
      :act(:ann, :lead),
      :act(:cy, :lead),
      :act(:di, :follow(:cy)),
      :act(:bob, :follow_anyone),
      :act(:ann, :walk),
      :act(:cy, :walk),
    ]
    var model = Model {}
    for happening in two_pairs_set_off + happenings + [Happening.beat] { model.compare(happening) }
  })
}

test "players who practice also hear of their own game alone" (happenings: Happenings) {
  with_server(pace: 1m, () => {
    for player in Player.all { arrive(player.name) }
    two_practice: List<Happening> = [
      :act(:ann, :practice_leading),
      :act(:bob, :practice_following),
      :act(:cy, :lead),
      :act(:ann, :walk),
      :act(:bob, :go),
    ]
    var model = Model {}
    for happening in two_practice + happenings + [Happening.beat] { model.compare(happening) }
  })
}
