// Pauses for as long as it takes a real system to give up on a socket, which a simulated one never
// does. README.md says how to run this.
import tasks
import /test/clients { Ports, long_line, start_call }

fn observer_reads_late(ports: Ports) {
  var call = start_call(ports, [])
  var carol = call.admit(ports, 1)
  lines = call.pass_lines(2000)
  call.set_last_topic()
  call.close_streams()
  _ = tasks.sleep(8m)
  if carol.read_rest() != ("{lines}topic ann Last\nended\n", :closed) {
    panic("an observer who read late lost the end of her copy")
  }
}

fn caller_reads_late(ports: Ports) {
  var call = start_call(ports, [])
  Net.shutdown(call.bob_stream.socket)
  call.send_lines(2500)
  Net.shutdown(call.ann_stream.socket)
  _ = call.ann.wait_for("ended")
  _ = call.bob.wait_for("ended")
  _ = tasks.sleep(12m)
  if call.bob_stream.read_rest() != (long_line.repeat(2500), :closed) {
    panic("a caller who read late lost the end of the traffic")
  }
}

// Ann's system forgets her socket, and answers the relay's keepalive with a reset. The relay is
// still holding some of her traffic then, and mustn't take her stream to have broken.
fn sender_is_long_gone(ports: Ports) {
  var call = start_call(ports, [])
  call.send_lines(4500)
  Net.close(call.ann_stream.socket)
  _ = tasks.sleep(4m)
  if call.bob_stream.read_rest() != (long_line.repeat(4500), :closed) {
    panic("the traffic of a stream that had closed was lost")
  }
}

fn main() {
  clients.with_relay([], ports => {
    _ = tasks.all(
      () => observer_reads_late(ports),
      () => caller_reads_late(ports),
      () => sender_is_long_gone(ports),
    )
  })
}
