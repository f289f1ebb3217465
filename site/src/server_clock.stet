// The time by the server's clock, which decides what's late. A device's may be wrong.
import /src/my_work

// This isn't counted from `Clock.monotonic`, which may stop while the device sleeps.
var server_is_ahead_by = 0s

// It errs early, by as long as the reply took.
pub fn set() {
  told = await Server.my_work.clock()
  @server_is_ahead_by = told - Clock.now()
}

pub fn now() -> Moment { Clock.now() + @server_is_ahead_by }
