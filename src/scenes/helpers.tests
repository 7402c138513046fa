// What the scenes share. A scene runs the real main on a simulated network, disk and clock. Each
// connection goes by the name of the player who uses it.
import server/scenarios { power_loss, start, wait, write_bytes }
import ../main

// ## The server

// With no `pace`, pairs walk at the server's own.
pub fn with_server(pace: Duration? = none, scenario: fn()) {
  var flags: List<Text> = ["--listen", "127.0.0.1:8090"]
  if pace is some(beat) { flags += ["--pace", "{beat}"] }
  scenarios.run(main.main, settings: flags.map(flag => flag[..]), scenario)
}

// That ends every connection, and loses whatever wasn't safely on the disk.
pub fn cut_power_and_restart() {
  power_loss()
  start([])
}

// ## Talking to it

// Sends a line on the named connection, which stays open, and returns what arrives.
pub fn say(connection: Str, line: Str) -> Text {
  write_bytes(connection, "{line}\n", 200ms).bytes().utf8_lossy()
}

pub fn hear(connection: Str) -> Text { write_bytes(connection, "", 200ms).bytes().utf8_lossy() }

pub fn step_lines(heard: Str) -> List<Text> {
  heard.lines().filter(line => line.starts_with("Step ")).map(line => Text(line))
}

// Whether there's a picture that's wider than the five squares that a follower can see.
pub fn shows_far_squares(heard: Str) -> Bool {
  heard.lines().any(line => line.words().count() > 5 and line.words().all(word => word.size == 1))
}

// A line for each command, and some that are blank or mean nothing.
pub fn every_kind_of_line() -> List<Text> {
  for_anyone = ", \t\r,xyzzy,ann,help,who,games,lead 99,follow,practice lead,leave,scores,quit"
  in_a_game = "map,hint,walk n s,stop,home,tap,go,turn left at moss,erase 1,rules,release,replay"
  "{for_anyone},{in_a_game}".split(',').map(line => "{line}\n")
}

// ## Playing

const usual_pace = 1500ms

// On map 1, this path and these rules both reach the food in 13 steps.
const short_path = "e s4 e8"
pub const short_rules = "turn right at rock if calm then keen\nturn left at rock if keen"

// What a follower sees from the nest of map 1.
pub const view_from_nest = "\n  . m # . .\n  t . . . .\n  . . ^ . .\n  # # # # #\n  # # # # #\n"

pub fn arrive(name: Str) { expect say(name, name).contains("Welcome, {name}.") }

pub fn pair_up(leader: Str, follower: Str) {
  for name in [leader, follower] { arrive(name) }
  expect say(leader, "lead 1").starts_with("Map 1. Par is 17 steps.")
  expect say(follower, "follow {leader}").starts_with("You follow {leader} on map 1.")
  expect hear(leader).starts_with("{follower} is right behind you.")
}

// Walks a path at the usual pace, and returns what the leader hears once the pair has set off. It
// waits one beat longer than the path takes, so whatever follows the last step is heard too.
pub fn walk(leader: Str, path: Str) -> Text {
  expect say(leader, "walk {path}").contains("On your way.\n")
  steps = path.words().list().sum(leg => leg[1..].to_int() else 1)
  wait(usual_pace * (steps + 1))
  hear(leader)
}

// Returns the step lines that the follower hears on the way.
pub fn lead_to_food(leader: Str, follower: Str, path: Str = short_path) -> List<Text> {
  expect walk(leader, path).contains("You reach the food")
  heard = hear(follower)
  expect heard.contains("Food!")
  step_lines(heard)
}

// Gets a pair as far as having rules to release.
pub fn prepare(leader: Str, follower: Str, written: Str) {
  pair_up(leader, follower)
  _ = lead_to_food(leader, follower)
  _ = say(follower, written)
}
