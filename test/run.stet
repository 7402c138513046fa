// Tries the built server over real sockets: many pairs at once, the longest run, line and replay,
// the old ant's hardest route, and both ways of closing a connection, and then restarts on the same
// folder and on another.
import exec
import net
import settings
import tasks

const pair_count = 150  // More than a board has places for.

fn main() {
  program = Env.get("PROGRAM") else panic("PROGRAM isn't set")
  port = settings.port("PORT") else panic("PORT isn't set")
  with_server(program, port, [], () => {
    _ = tasks.map_index(pair_count, index => play(port, "lead{index}", "follow{index}"))
    play_the_longest_run(port)
    hear_the_longest_replay(port)
    _ = tasks.map_index(2, index => stump_the_old_ant(port, "teacher{index}"))
    interrupt_the_old_ant(port)
    _ = tasks.all(
      () => hang_up_after(port, "hurried", "\n".repeat(1200)),
      () => hang_up_after(port, "spacious", "    \n".repeat(50_000)),
      () => stop_sending_and_keep_reading(port),
    )
  })

  with_server(program, port, ["--data", "elsewhere"], () => {
    records = ask(arrive(port, "reader"), "scores\nquit", until: "Goodbye.")
    if not records.contains("No lone ant has found any food") { panic("--data was ignored") }
  })

  with_server(program, port, [], () => {
    board = ask(arrive(port, "reader"), "scores 1\nquit", until: "Goodbye.")
    if board.count("13 steps, 2 rules") != 100 { panic("the board wasn't kept") }
  })
}

fn with_server<E>(program: Str, port: net.Port, flags: [Text], scenario: fn() fails E) {
  arguments: List<Text> = ["--listen", "127.0.0.1:{port}", "--pace", "2ms"]
  command = exec.any_program(program, arguments + flags)
  :started(server) = exec.start(command, exec.Start { output: :pipe, error: :inherit })
    else panic("the server didn't start")
  if Exec.stream(server, :output)?.next() is none { panic("the server didn't start") }
  scenario()
  if exec.stop(server, :term, 10s) is not :exited(0) { panic("the server didn't stop cleanly") }
}

// Sends lines, and returns what's heard up to the given text.
fn ask(client: net.Conn, lines: Str, until: Str) -> Text {
  client.add("{lines}\n".bytes)
  hear(client, until)
}

fn hear(client: net.Conn, until: Str) -> Text {
  var heard = ""
  while not heard.contains(until) {
    heard.add((client.next() else panic("the server hung up or went quiet")).utf8_lossy())
  }

  heard
}

fn arrive(port: net.Port, name: Str) -> net.Conn {
  client = net.connect("127.0.0.1", port)
  _ = ask(client, name, until: "Welcome, {name}.")
  client
}

fn pair_up(port: net.Port, leader_name: Str, follower_name: Str) -> (net.Conn, net.Conn) {
  (leader, follower) = (arrive(port, leader_name), arrive(port, follower_name))
  _ = ask(leader, "lead 1", until: "Waiting for someone")
  _ = ask(follower, "follow {leader_name}", until: "Press Enter")
  (leader, follower)
}

fn play(port: net.Port, leader_name: Str, follower_name: Str) {
  (leader, follower) = pair_up(port, leader_name, follower_name)
  _ = ask(leader, "walk e s4 e8", until: "You reach the food in 13 steps.")
  rules = "turn right at rock if calm then keen\nturn left at rock if keen"
  heard = ask(follower, "{rules}\nrelease\nquit", until: "Goodbye.")
  if not heard.contains("It finds the food in 13 steps!") { panic("the lone ant went astray") }
}

fn play_the_longest_run(port: net.Port) {
  (leader, follower) = pair_up(port, "tireless", "patient")
  _ = ask(leader, "walk{" e1000".repeat(170)}", until: "! Step 2 of that path hits a rock")
  _ = ask(leader, "walk{" n4 s4".repeat(125)}", until: "On your way.")
  _ = hear(follower, "Step 1000: ")
  _ = ask(leader, "walk n", until: "! A run can't be over 1000 steps.")
}

// A search of all rulebooks on the 99 maps found no longer trip than this. Its replay takes 34 KB,
// and has to fit in the follower's outbox, however many are asked for at once.
fn hear_the_longest_replay(port: net.Port) {
  (leader, follower) = (arrive(port, "guide"), arrive(port, "curious"))
  _ = ask(leader, "lead 12", until: "Waiting for someone")
  _ = ask(follower, "follow guide", until: "Press Enter")

  // Between them, these two routes show the follower all the ground that the ant will cover.
  tour = "n2 e9 s4 w7 s4 w1 n1 w1 e15 n2 e1"
  _ = ask(leader, "walk {tour}", until: "Where next?")
  _ = ask(leader, "home\nwalk e3 s7 e11 n10 e2", until: "You reach the food")
  rules = """
    right at acorn then keen
    back at acorn if keen then wary
    right at moss
    left at twig
    back at rock
    """
  heard = ask(follower, "{rules}\nrelease\n{"replay\n".repeat(30)}quit", until: "Goodbye.")
  if heard.count("\nStep 657: ") != 30 { panic("a replay wasn't told in full") }
}

// Of all the routes that were tried on the 99 maps, this gives the old ant most to think about.
fn walk_the_hardest_route(leader: net.Conn) -> Text {
  laps = "e18 n3 w18 s3 ".repeat(22)
  path = "e11 n4 w11 s10 {laps}e18 n3 w7 e5 n2"
  ask(leader, "practice lead 26\nwalk {path}", until: "You reach the food in 995 steps.")
}

const stumped = "The old ant is stumped: no 5 rules keep to your route as far as step 161."

fn stump_the_old_ant(port: net.Port, name: Str) {
  leader = arrive(port, name)
  heard = walk_the_hardest_route(leader)
  since = Clock.monotonic()
  if not heard.contains(stumped) { _ = hear(leader, stumped) }
  if Clock.monotonic() - since > 2s { panic("the old ant took too long") }
}

// The old ant is still thinking when these lines arrive, unless the machine is very busy.
fn interrupt_the_old_ant(port: net.Port) {
  leader = arrive(port, "hasty")
  for line in ["home", "leave\npractice lead 26"] {
    _ = walk_the_hardest_route(leader)
    _ = ask(leader, "{line}\nwho", until: " here:")
    _ = tasks.sleep(2s)
    if ask(leader, "leave", until: "You left").contains(stumped) {
      panic("a late answer was given")
    }
  }
}

fn hang_up_after(port: net.Port, name: Str, lines: Str) {
  (leader, follower) = pair_up(port, name, "with{name}")
  _ = hear(leader, "in front of a rock.\n")  // To close with anything unread would be a reset.
  leader.add(lines.bytes)
  Net.close(leader)
  _ = tasks.limit_waits(5s, () => hear(follower, "{name} left, so the game is over."))
  _ = arrive(port, name)
}

fn stop_sending_and_keep_reading(port: net.Port) {
  client = arrive(port, "listener")
  client.add("\n{"who\n".repeat(100)}".bytes)
  Net.shutdown(client)
  var heard = ""
  while client.next() is some(bytes) { heard.add(bytes.utf8_lossy()) }
  if heard.count(" here:\n") != 100 or heard.contains("!") {
    panic("the answers weren't all right")
  }
}
