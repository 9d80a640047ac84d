// Checks that a client who is behind when its session ends still gets all that it's owed. That
// takes real sockets, since a simulated one holds nothing back. slow/pauses.stet has the longest
// pauses.
import net
import tasks
import ./clients { Client, Ports, start_call }
import ./late_readers { caller_pauses, observer_pauses }

// This is longer than the listener waits for a client after its task has returned.
const pause = 4s

// Why an observer's copy stops.
type Cause = streams_close | stream_breaks | caller_hangs_up | removal
type Input = two_lines | flood | line_per_read | close

// Every write has to succeed, since a client may give up at one that fails.
fn send_and_read(edit client: Client, input: Input) -> Text {
  var first = List<u8>()
  match input {
    :two_lines => for _ in 0..2 {
      client.say("")
      _ = tasks.sleep(50ms)
    }
    :flood => client.say("x".repeat(5_000_000))
    :line_per_read => while Net.read(client.socket, edit first, 10_000) is :ok(_) {
      client.say("")
      _ = tasks.sleep(10ms)
    }
    :close => Net.shutdown(client.socket)
  }

  (rest, reason) = client.read_rest()
  if reason is not :closed { panic("a client who was behind was reset") }
  first.utf8_lossy() + rest
}

fn observer_is_behind(ports: Ports, cause: Cause, count: Int, input: Input) {
  var call = start_call(ports, [])
  var carol = call.pair.admit("carol", 1)
  lines = call.pass_lines(count)
  match cause {
    :streams_close => call.close_streams()
    :stream_breaks => net.reset(call.bob_stream.socket)
    :caller_hangs_up => Net.close(call.pair.bob.socket)
    :removal => call.pair.ann.say("remove 1")
  }

  _ = tasks.sleep(pause)
  seen = send_and_read(edit carol, input)
  is_whole = if cause is :removal {
    seen.strip_suffix("removed\n") is some(sent) and lines.starts_with(sent.trim_suffix("\\\n"))
  } else {
    seen == "{lines}ended\n"
  }

  if not is_whole { panic("an observer's copy was cut short") }
}

// The copy fits in the observer's socket, or in the relay's too, or doesn't fit at all.
fn observers_are_behind(ports: Ports) {
  var cases = List<(Cause, Int, Input)>()
  for cause in Cause.all {
    for count in [1, 2000, 6000] {
      for input in Input.all { cases.push((cause, count, input)) }
    }
  }

  _ = tasks.map(cases, ((cause, count, input)) => observer_is_behind(ports, cause, count, input))
}

fn notices_are_unread(ports: Ports) {
  var call = start_call(ports, [])
  topic = "x".repeat(200)
  for _ in 0..1000 {
    call.pair.bob.say("topic {topic}")
    _ = call.pair.bob.wait_for("topic ")
  }

  Net.close(call.ann_stream.socket)
  Net.close(call.bob_stream.socket)
  _ = tasks.sleep(pause)
  call.pair.ann.say("who")
  if call.pair.ann.read_rest() != ("{"topic bob {topic}\n".repeat(1000)}ended\n", :closed) {
    panic("a caller lost its last notices")
  }
}

fn main() {
  clients.with_relay([], ports => {
    _ = tasks.all(
      () => observer_pauses(ports, pause, is_removed: false, presses_enter: true),
      () => observer_pauses(ports, pause, is_removed: true, presses_enter: true),
      () => observers_are_behind(ports),
      () => notices_are_unread(ports),
      // This is longer than a caller is given once a stream has broken.
      () => caller_pauses(ports, 12s),
    )
  })
}
