import tasks
import server/listener

// A shutdown doesn't end the listener's `wait_for`, so this is how often to look for one.
const shutdown_check_interval = 500ms

// Waits without reading, until `test` is true or the peer closes its sending side.
pub fn wait_unless_draining(
  edit connection: listener.Connection,
  key: tasks.Notify,
  test: concurrent nonblocking fn() -> Bool,
) -> listener.WaitResult {
  loop {
    connection.mark_idle()
    outcome = connection.wait_for(key, shutdown_check_interval, test)
    if outcome is not :timed_out { return outcome }
    if listener.is_draining() { fail listener.EndReason.draining }
  }
}

// Waits until `test` is true or the time is up, whatever becomes of the connection.
pub fn wait_until(key: tasks.Notify, timeout: Duration, test: concurrent nonblocking fn() -> Bool) {
  start = Clock.monotonic()
  while not test() and Clock.monotonic() - start < timeout {
    if is_interrupted() { fail listener.EndReason.draining }
    _ = key.wait_until(shutdown_check_interval, test)
  }
}

pub fn is_interrupted() -> Bool { listener.is_draining() or tasks.is_canceled() }
