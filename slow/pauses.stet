// Pauses for as long as it takes a real system to give up on a socket, which a simulated one never
// does. README.md says how to run this.
import tasks
import /test/clients { Ports, start_call }

fn observer_reads_late(ports: Ports) {
  var call = start_call(ports, [])
  var carol = call.admit(ports, 1)
  lines = call.pass_lines(2000)
  call.set_last_topic()
  call.close_streams()
  _ = tasks.sleep(8m)
  if carol.read_rest() != ("{lines}topic ann Last\nended\n", :closed) {
    panic("an observer who read late lost the end of her copy")
  }
}

fn main() { clients.with_relay([], observer_reads_late) }
