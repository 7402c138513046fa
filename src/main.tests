// Starting and stopping the server. What happens in between is tested in scenes/, by topic.
import server/scenarios { checkpoint, send_sigterm }
import ./scenes/helpers { arrive, with_server }

with scenarios

test "a shutdown doesn't wait for an idle player" {
  with_server(() => {
    arrive("ann")
    since = checkpoint()
    send_sigterm()
    expect since.exit_codes() == [0]
    expect checkpoint().at - since.at < 1000
  })
}
