// Checks that a client who is behind when its session ends still gets all that it's owed. That
// takes real sockets, since a simulated one holds nothing back. slow/pauses.stet has the longest
// pauses.
import tasks
import ./clients { Ports, start_call }

// This is longer than the listener waits for a client after its task has returned.
const pause = 4s

fn presses_enter(ports: Ports, is_removed: Bool) {
  var call = start_call(ports, [])
  var carol = call.admit(ports, 1)
  lines = call.pass_lines(2000)
  _ = tasks.sleep(500ms)
  if is_removed {
    call.ann.say("remove 1")
  } else {
    call.set_last_topic()
    call.close_streams()
  }

  _ = tasks.sleep(pause)
  carol.say("")
  last_lines = if is_removed { "removed\n" } else { "topic ann Last\nended\n" }
  if carol.read_rest() != ("{lines}{last_lines}", :closed) {
    panic("an observer lost the end of her copy")
  }
}

fn main() {
  clients.with_relay([], ports => {
    _ = tasks.all(
      () => presses_enter(ports, is_removed: false),
      () => presses_enter(ports, is_removed: true),
    )
  })
}
