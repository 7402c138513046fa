// Paces a connection's lines. Nobody types this fast. A script that does is slowed, so that it
// can't bury its partner in news or keep the server busy.
import rate_limit { Bucket, BucketLimit }
import tasks
import server/listener

const line_rate = BucketLimit { n: 10, per: 1s, burst: 40 }

pub type Throttle { allowance: Bucket }

pub fn Throttle.new() -> Throttle {
  Throttle { allowance: Bucket.full(line_rate, Clock.monotonic()) }
}

// Waits until another line may be answered. The earlier answers are sent first.
pub fn Throttle.wait_for_turn(edit self, edit connection: listener.Connection) {
  while @allowance.try_take(line_rate, Clock.monotonic()) is :wait(delay) {
    connection.flush()
    if tasks.sleep(delay) is not :woke { fail listener.EndReason.aborted }
  }
}
