// What the scenes share. A scene runs the real main on a simulated network, disk and clock. Each
// connection goes by the name of the player who uses it.
import server/scenarios { power_loss, start, wait, write_bytes }
import ../main

// ## The server

// With no `pace`, pairs walk at the server's own.
pub fn with_server(pace: Duration? = none, scenario: fn()) {
  var flags: List<Text> = ["--listen", "127.0.0.1:8090"]
  if pace is some(beat) { flags += ["--pace", "{beat}"] }
  scenarios.run(main.main, settings: flags.map(flag => flag[..]), scenario)
}

// That ends every connection, and loses whatever wasn't safely on the disk.
pub fn cut_power_and_restart() {
  power_loss()
  start([])
}

// ## Talking to it

// Sends a line on the named connection, which stays open, and returns what arrives.
pub fn say(connection: Str, line: Str) -> Text {
  write_bytes(connection, "{line}\n", 200ms).bytes().utf8_lossy()
}

pub fn hear(connection: Str) -> Text { write_bytes(connection, "", 200ms).bytes().utf8_lossy() }

pub fn step_lines(heard: Str) -> List<Text> {
  heard.lines().filter(line => line.starts_with("Step ")).map(line => Text(line))
}

// Whether there's a picture that's wider than the five squares that a follower can see.
pub fn shows_far_squares(heard: Str) -> Bool {
  heard.lines().any(line => line.words().count() > 5 and line.words().all(word => word.size == 1))
}

// A line for each command, and some that are blank or mean nothing.
pub fn every_kind_of_line() -> List<Text> {
  for_anyone = ", \t\r,xyzzy,ann,help,who,games,lead 99,follow,practice lead,leave,scores,quit"
  in_a_game = "map,hint,walk n s,stop,home,tap,go,turn left at moss,erase 1,rules,release,replay"
  "{for_anyone},{in_a_game}".split(',').map(line => "{line}\n")
}

// ## Playing

// These take 13 steps on map 1.
pub const short_rules = "turn right at rock if calm then keen\nturn left at rock if keen"

pub fn arrive(name: Str) { expect say(name, name).contains("Welcome, {name}.") }

pub fn pair_up(leader: Str, follower: Str) {
  for name in [leader, follower] { arrive(name) }
  expect say(leader, "lead 1").starts_with("Map 1. Par is 17 steps.")
  expect say(follower, "follow {leader}").starts_with("You follow {leader} on map 1.")
  expect hear(leader).starts_with("{follower} is right behind you.")
}

pub fn lead_to_food(leader: Str, follower: Str) {
  _ = say(leader, "walk e s4 e8")
  wait(21s)
  expect hear(follower).contains("Food!") and hear(leader).contains("You reach the food")
}

// Gets a pair as far as having rules to release.
pub fn prepare(leader: Str, follower: Str, written: Str) {
  pair_up(leader, follower)
  lead_to_food(leader, follower)
  _ = say(follower, written)
}
