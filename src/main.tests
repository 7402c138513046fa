// Starting and stopping the server. What happens in between is tested in scenes/, by topic.
import server/scenarios { checkpoint, run_command, send_sigterm }
import ./scenes/helpers { arrive, hear, say, with_server }

with scenarios

test "a shutdown doesn't wait for an idle player" {
  with_server(() => {
    arrive("ann")
    since = checkpoint()
    send_sigterm()
    expect since.exit_codes() == [0]
    expect checkpoint().at - since.at < 1000
  })
}

test "a shutdown says goodbye to every caller, with a name or without" {
  with_server(() => {
    arrive("ann")
    _ = hear("stranger")
    send_sigterm()
    for caller in ["ann", "stranger"] {
      expect hear(caller) == "The server is stopping. Goodbye.\n"
    }
  })
}

test "a second server on the same folder exits with code 3, and the first goes on" {
  with_server(() => {
    arrive("ann")
    _ = hear("stranger")
    expect run_command("--listen 127.0.0.1:8091").exit_code == 3
    expect say("ann", "who") == "1 ant here:\n  ann\n"
  })
}

test "a pace of no time at all is refused with code 2" {
  with_server(() => {
    refused = run_command("--listen 127.0.0.1:8091 --pace 0ms")
    expect refused.exit_code == 2 and refused.stderr.contains("must be at least 1ms")
  })
}
