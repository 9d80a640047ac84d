// A write only hands bytes to the relay's own system. A reset discards what the client has yet to
// take, and so does a close, if the client then sends anything or pauses for a few minutes. So a
// connection's task waits here before it lets go of its socket.
import net
import tasks
import ./waiting

// No event says that a client has taken more, so this looks again after pauses that keep doubling.
const shortest_pause = 1ms
const longest_pause = 250ms

// With the shortest pause, this limits the time that a client's flood can take from the others.
const max_discard_size = 16 << 10

pub type Outcome = taken | stalled | broken | interrupted

spec fn was_seen(outcome: Outcome, socket: net.ConnId, patience: Duration?) -> Bool {
  match outcome {
    :taken => last Net.unacked_bytes(socket) returned 0
    :stalled => patience is not none
    :broken => last Net.peek(socket) returned :broken
    :interrupted => last waiting.is_interrupted returned true
  }
}

// Ends a connection's output, and waits for the client to take all of it.
pub fn finish(socket: net.ConnId, patience: Duration?) -> Outcome {
  claim was_seen(result, socket, patience)

  Net.shutdown(socket)
  outcome = wait(socket, patience, () => true)

  // The listener would hold up a shutdown for this client. The system goes on trying without it.
  if outcome is :interrupted { Net.close(socket) }
  outcome
}

// Waits until there's no more to write and the client has taken it all, or until it has taken
// nothing for as long as `patience`, if that's given. What it sends is dropped, since it may not
// read until it has sent that.
pub fn wait(socket: net.ConnId, patience: Duration?, is_all_written: fn() -> Bool) -> Outcome {
  claim was_seen(result, socket, patience)

  var progress = progress_of(socket), since = Clock.monotonic()
  var pause = shortest_pause, input = List<u8>()
  loop {
    if Net.peek(socket) is :broken { return :broken }
    if is_all_written() and Net.unacked_bytes(socket) == 0 { return :taken }
    if patience is some(limit) and Clock.monotonic() - since >= limit { return :stalled }
    if waiting.is_interrupted() { return :interrupted }

    _ = tasks.sleep(pause)
    input.clear()
    _ = Net.read_some(socket, edit input, max_discard_size)
    pause = if input.is_empty() { min(pause * 2, longest_pause) } else { shortest_pause }
    latest = progress_of(socket)
    if latest != progress {
      progress = latest
      since = Clock.monotonic()
    }
  }
}

// Another task may refill the socket as fast as the client takes from it, so both counts matter.
fn progress_of(socket: net.ConnId) -> (Int, Int) {
  (Net.bytes_written(socket), Net.unacked_bytes(socket))
}
