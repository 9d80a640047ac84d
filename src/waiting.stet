// Waits that a shutdown ends, with `EndReason.draining`.
import tasks
import server/listener
import ./session { Session }
import ./state

// A shutdown doesn't end the listener's `wait_for`, so this is how often to look for one.
const shutdown_check_interval = 500ms

// Waits without reading, until `test` is true or the peer closes its sending side.
pub fn wait_unless_draining(
  edit connection: listener.Connection,
  key: tasks.Notify,
  test: concurrent nonblocking fn() -> Bool,
) -> listener.WaitResult {
  loop {
    connection.mark_idle()
    outcome = connection.wait_for(key, shutdown_check_interval, test)
    if outcome is not :timed_out { return outcome }
    if listener.is_draining() { fail listener.EndReason.draining }
  }
}

// Waits until `test` is true of the session or the time is up. Unlike a connection's own waits,
// this works on one that has broken.
pub fn wait_for_session(
  id: Int,
  timeout: Duration,
  test: concurrent nonblocking fn(Session) -> Bool,
) {
  start = Clock.monotonic()
  while not state.read(id, test) and Clock.monotonic() - start < timeout {
    if is_interrupted() { fail listener.EndReason.draining }
    _ = state.session_changed(id).wait_until(shutdown_check_interval, () => state.read(id, test))
  }
}

pub fn is_interrupted() -> Bool { listener.is_draining() or tasks.is_canceled() }
