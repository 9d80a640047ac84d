// A write only hands bytes to the relay's own system. A reset discards what the client has yet to
// take, and so does a close, if the client then sends anything or pauses for a few minutes. So a
// connection's task waits here before it lets go of its socket.
//
// `patience` is how long the client may take nothing, which can be `forever`. What the client sends
// meanwhile is dropped, since it may not read until it has sent that.
import net
import tasks
import server/listener
import ./waiting

// No event says that a client has taken more, so this looks again after pauses that keep doubling.
const shortest_pause = 1ms
const longest_pause = 250ms

// With the shortest pause, this limits the time that a client's flood can take from the others.
const max_discard_size = 16 << 10

pub type Outcome = taken | stalled | broken | interrupted

spec fn was_seen(outcome: Outcome, socket: net.ConnId, patience: Duration) -> Bool {
  match outcome {
    :taken => last Net.unacked_bytes(socket) returned 0
    :stalled => patience < forever
    :broken => last Net.peek(socket) returned :broken
    :interrupted => last waiting.is_interrupted returned true
  }
}

// Ends a connection's output, and waits for the client to take all of it.
pub fn finish(socket: net.ConnId, patience: Duration) -> Outcome {
  claim was_seen(result, socket, patience)

  Net.shutdown(socket)
  outcome = wait(socket, patience, () => true)

  // The listener would hold up a shutdown for this client. The system goes on trying without it.
  if outcome is :interrupted { Net.close(socket) }
  outcome
}

// Waits until there's no more to write and the client has taken it all.
pub fn wait(socket: net.ConnId, patience: Duration, is_all_written: fn() -> Bool) -> Outcome {
  claim was_seen(result, socket, patience)

  var poller = Poller(socket)
  loop {
    if Net.peek(socket) is :broken { return :broken }
    if is_all_written() and Net.unacked_bytes(socket) == 0 { return :taken }
    if poller.has_stalled_for(patience) { return :stalled }
    if waiting.is_interrupted() { return :interrupted }
    poller.pause()
  }
}

// Runs beside a task that's still writing. Returns true once the client has stalled or its socket
// has broken, and false if a cancel or a shutdown comes first.
pub fn wait_for_stall(socket: net.ConnId, patience: Duration) -> Bool {
  var poller = Poller(socket)
  loop {
    if Net.peek(socket) is :broken or poller.has_stalled_for(patience) { return true }
    if waiting.is_interrupted() { return false }
    poller.pause()
  }
}

// The client's system has taken everything, but the client may have yet to read that. A closed
// socket would answer what it sends with a reset, so this one stays open unless a newcomer needs
// its place.
pub fn linger(edit connection: listener.Connection, patience: Duration) {
  connection.idle_timeout = forever
  connection.evict_when_full = :any_idle
  tasks.limit_waits(
    patience,
    () => while tasks.sleep(shortest_pause) is :woke {
      // Unlike a Poller's, this read waits in the listener, which can then give the place away.
      connection.mark_idle()
      _ = connection.read_some(max_discard_size)
    },
  ) catch _ {}
}

// Keeps track of when a client last took something.
type Poller {
  socket: net.ConnId,
  progress: (Int, Int),
  last_progress_at: MonotonicTime,
  next_pause: Duration = shortest_pause,
  input: List<u8> = [],
}

fn Poller.new(socket: net.ConnId) -> Poller {
  Poller { socket, progress: progress_of(socket), last_progress_at: Clock.monotonic() }
}

fn Poller.has_stalled_for(self, patience: Duration) -> Bool {
  patience < forever and Clock.monotonic() - @last_progress_at >= patience
}

// Sleeps, drops what the client has sent, and looks at its progress again.
fn Poller.pause(edit self) {
  _ = tasks.sleep(@next_pause)
  @input.clear()
  _ = Net.read_some(@socket, edit @input, max_discard_size)
  @next_pause = if @input.is_empty() { min(@next_pause * 2, longest_pause) } else { shortest_pause }
  latest = progress_of(@socket)
  if latest != @progress {
    @progress = latest
    @last_progress_at = Clock.monotonic()
  }
}

// Another task may refill the socket as fast as the client takes from it, so both counts matter.
fn progress_of(socket: net.ConnId) -> (Int, Int) {
  (Net.bytes_written(socket), Net.unacked_bytes(socket))
}
