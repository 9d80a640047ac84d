// Checks that what has reached the relay from a stream is passed on, however the stream ends. That
// takes real sockets, since a simulated reset loses the bytes that had already arrived.
import net
import tasks
import server/listener
import ./clients { Client, Ports, connect, start_call }

fn expect_ended(edit observer: Client) -> Text {
  (seen, reason) = observer.read_rest()
  if not seen.ends_with("ended\n") or reason is not :closed { panic("a copy had no end") }
  seen
}

fn early_traffic(ports: Ports) {
  var pair = clients.pair(ports, ["secret hunter2"])
  var carol = pair.admit(ports, 1)
  ann_stream = connect(ports.callers, "{pair.ann_greeting}\ntry hunter2")
  Net.close(ann_stream.socket)
  _ = tasks.sleep(20ms)
  var bob_stream = connect(ports.callers, "{pair.bob_greeting}\n{"x".repeat(4999)}")
  if bob_stream.read_rest().0 != "try hunter2\n" { panic("early traffic was lost") }
  Net.close(bob_stream.socket)
  if not expect_ended(edit carol).contains("ann> try *******\n") {
    panic("an observer missed early traffic")
  }
}

// Returns once the relay has stopped the sender.
fn keep_sending(socket: net.ConnId, packet: Str, pause: Duration) {
  while Net.write(socket, packet) is :sent { _ = tasks.sleep(pause) }
}

// Bob reads `size` bytes of what Ann keeps sending, and then says his last words and closes.
fn last_words(ports: Ports, packet: Str, pause: Duration, size: Int) {
  var call = start_call(ports, [])
  var carol = call.admit(ports, 1)
  (ann, bob) = (call.ann_stream.socket.id(), call.bob_stream.socket.id())
  (seen, _, _) = tasks.all(
    () => expect_ended(edit carol),
    () => keep_sending(ann, packet, pause),
    () => {
      var connection = listener.wrap_outgoing(bob, 60s)
      _ = connection.read_exact(size)
      _ = tasks.sleep(pause * 2)
      _ = Net.write(bob, "disk full\n")
      Net.close(bob)
    },
  )
  if call.ann_stream.read_rest().0 != "disk full\n" { panic("a caller's last words were lost") }
  if not seen.contains("bob> disk full\n") and not seen.contains("skipped bob 10 from 0\n") {
    panic("an observer missed a caller's last words")
  }
}

fn main() {
  clients.with_relay([], ports => {
    for _ in 0..30 { early_traffic(ports) }
    for _ in 0..300 {
      last_words(ports, "x".repeat(16_000), 0ms, size: 100_000)
      last_words(ports, "x", 1ms, size: 5)
    }
  })
}
