import tasks
import server/listener

// A shutdown doesn't end the listener's `wait_for`, so this is how often to look for one.
const shutdown_check_interval = 500ms

// Waits without reading, until `test` is true or the peer closes its sending side.
pub fn wait_unless_draining(
  edit connection: listener.Connection,
  key: tasks.Notify,
  test: concurrent nonblocking fn() -> Bool,
) -> listener.WaitResult {
  loop {
    connection.mark_idle()
    outcome = connection.wait_for(key, shutdown_check_interval, test)
    if outcome is not :timed_out { return outcome }
    if listener.is_draining() { fail listener.EndReason.draining }
  }
}
