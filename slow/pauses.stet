// Pauses for as long as it takes a real system to give up on a socket, which a simulated one never
// does. README.md says how to run this.
import exec
import tasks
import /test/clients { Call, Client, Ports, long_line, start_call }
import /test/late_readers { caller_pauses, observer_pauses }

// Ann's system forgets her socket, and answers the relay's keepalive with a reset. The relay is
// still holding some of her traffic then, and mustn't take her stream to have broken.
fn sender_is_long_gone(ports: Ports) {
  var call = start_call(ports, [])
  call.send_lines(4500)
  Net.close(call.ann_stream.socket)
  _ = tasks.sleep(4m)
  if call.bob_stream.read_rest() != (long_line.repeat(4500), :closed) {
    panic("the traffic of a stream that had closed was lost")
  }
}

fn expect_still_watching(edit call: Call) {
  call.pair.ann.say("who")
  if call.pair.ann.line() != "watchers 1 carol" { panic("a slow observer was thrown out") }
}

fn observer_reads_slowly(ports: Ports) {
  var call = start_call(ports, [])
  var carol = call.pair.admit("carol", 1), seen = List<u8>()
  lines = call.pass_lines(6000)
  call.set_last_topic()
  for _ in 0..900 {
    _ = Net.read(carol.socket, edit seen, 30)
    _ = tasks.sleep(1s)
  }

  expect_still_watching(edit call)
  seen.extend(carol.connection.read_exact(630_015 - seen.size))
  if seen.utf8_lossy().replace("topic ann Last\n", "") != lines { panic("wrong copy") }
}

// The other checks share this relay, and have finished by the time that its port is filled.
fn observer_never_reads(ports: Ports) {
  var call = start_call(ports, [])
  _carol = call.pair.admit("carol", 1)
  _ = call.pass_lines(6000)
  call.set_last_topic()
  _ = tasks.sleep(930s)
  expect_still_watching(edit call)

  var other = start_call(ports, []), guests = List<Client>()
  while take other.pair.invite("g{guests.size}") is some(guest) { guests.push(guest) }
  call.close_streams()
  _ = tasks.sleep(9m)
  if other.pair.invite("early") is not none { panic("an observer was let go early") }
  _ = tasks.sleep(2m)
  if other.pair.invite("late") is none { panic("a stalled observer kept her place") }
}

fn main() {
  clients.with_relay([exec.EnvVar { name: "STET_MEMORY", value: "160M" }], ports => {
    _ = tasks.all(
      () => observer_pauses(ports, 8m, is_removed: false, presses_enter: false),
      () => caller_pauses(ports, 12m),
      () => sender_is_long_gone(ports),
      () => observer_reads_slowly(ports),
      () => observer_never_reads(ports),
    )
  })
}
