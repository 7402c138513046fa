// Tries the built server over real sockets: many pairs at once, the longest run and the longest
// line, and then restarts on the same folder and on another.
import exec
import net
import settings
import tasks

const pair_count = 150  // More than a board has places for.

fn main() {
  program = Env.get("PROGRAM") else panic("PROGRAM isn't set")
  port = settings.port("PORT") else panic("PORT isn't set")
  with_server(program, port, [], () => {
    _ = tasks.map_index(pair_count, index => play(port, "lead{index}", "follow{index}"))
    play_the_longest_run(port)
  })

  with_server(program, port, ["--data", "elsewhere"], () => {
    records = ask(arrive(port, "reader"), "scores\nquit", until: "Goodbye.")
    if not records.contains("No lone ant has found any food") { panic("--data was ignored") }
  })

  with_server(program, port, [], () => {
    board = ask(arrive(port, "reader"), "scores 1\nquit", until: "Goodbye.")
    if board.count("13 steps, 2 rules") != 100 { panic("the board wasn't kept") }
  })
}

fn with_server<E>(program: Str, port: net.Port, flags: [Text], scenario: fn() fails E) {
  arguments: List<Text> = ["--listen", "127.0.0.1:{port}", "--pace", "2ms"]
  command = exec.any_program(program, arguments + flags)
  :started(server) = exec.start(command, exec.Start { output: :pipe, error: :inherit })
    else panic("the server didn't start")
  if Exec.stream(server, :output)?.next() is none { panic("the server didn't start") }
  scenario()
  if exec.stop(server, :term, 10s) is not :exited(0) { panic("the server didn't stop cleanly") }
}

// Sends lines, and returns what's heard up to the given text.
fn ask(client: net.Conn, lines: Str, until: Str) -> Text {
  client.add("{lines}\n".bytes)
  hear(client, until)
}

fn hear(client: net.Conn, until: Str) -> Text {
  var heard = ""
  while not heard.contains(until) {
    heard.add((client.next() else panic("the server hung up or went quiet")).utf8_lossy())
  }

  heard
}

fn arrive(port: net.Port, name: Str) -> net.Conn {
  client = net.connect("127.0.0.1", port)
  _ = ask(client, name, until: "Welcome, {name}.")
  client
}

fn pair_up(port: net.Port, leader_name: Str, follower_name: Str) -> (net.Conn, net.Conn) {
  (leader, follower) = (arrive(port, leader_name), arrive(port, follower_name))
  _ = ask(leader, "lead 1", until: "Waiting for someone")
  _ = ask(follower, "follow {leader_name}", until: "Press Enter")
  (leader, follower)
}

fn play(port: net.Port, leader_name: Str, follower_name: Str) {
  (leader, follower) = pair_up(port, leader_name, follower_name)
  _ = ask(leader, "walk e s4 e8", until: "You reach the food in 13 steps.")
  rules = "turn right at rock if calm then keen\nturn left at rock if keen"
  heard = ask(follower, "{rules}\nrelease\nquit", until: "Goodbye.")
  if not heard.contains("It finds the food in 13 steps!") { panic("the lone ant went astray") }
}

fn play_the_longest_run(port: net.Port) {
  (leader, follower) = pair_up(port, "tireless", "patient")
  _ = ask(leader, "walk{" e1000".repeat(170)}", until: "! Step 2 of that path hits a rock")
  _ = ask(leader, "walk{" n4 s4".repeat(125)}", until: "On your way.")
  _ = hear(follower, "Step 1000: ")
  _ = ask(leader, "walk n", until: "! A run can't be over 1000 steps.")
}
