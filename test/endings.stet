// Checks that a stream's close or reset is passed on, after all that had reached the relay from it.
// That takes real sockets, since a simulated reset loses the bytes that had already arrived.
import net
import tasks
import server/listener
import ./clients { Client, Ports, connect, start_call }
import ./tally { Tally }

fn half_close(ports: Ports) {
  var call = start_call(ports, [])
  call.ann_stream.say("question")
  Net.shutdown(call.ann_stream.socket)
  _ = call.bob_stream.wait_for("question")
  if call.bob_stream.read_rest() != ("", :closed) { panic("a close wasn't passed on") }

  // Much of this is still in the relay's socket when the session ends.
  answer = "answer".repeat(50_000)
  call.bob_stream.say(answer)
  Net.shutdown(call.bob_stream.socket)
  _ = tasks.sleep(3s)
  if call.ann_stream.line() != answer { panic("the end of the traffic was lost") }
  if call.ann_stream.read_rest() != ("", :closed) { panic("the last close wasn't clean") }
}

// The prompt's own line ends with its stream, but the answer goes on.
fn answer_after_half_close(ports: Ports) {
  var call = start_call(ports, ["prompt PIN:"])
  var observer = call.pair.admit("carol", 1)
  call.bob_stream.socket.add("PIN: ".bytes)
  Net.shutdown(call.bob_stream.socket)
  _ = call.ann_stream.connection.read_exact(5)
  if call.ann_stream.read_rest() != ("", :closed) { panic("a close wasn't passed on") }
  call.ann_stream.say("1234\nok")
  for line in ["bob> PIN:*\\", "ann> ****", "ann> ok"] {
    if observer.line() != line { panic("wrong text") }
  }
}

fn reset_is_passed_on(ports: Ports, is_half_closed: Bool) {
  var call = start_call(ports, [])
  if is_half_closed {
    Net.shutdown(call.bob_stream.socket)
    if call.ann_stream.read_rest() != ("", :closed) { panic("a close wasn't passed on") }
  }

  net.reset(call.ann_stream.socket)
  if call.bob_stream.read_rest() != ("", :aborted) { panic("a reset looked like a clean close") }
  _ = call.pair.bob.wait_for("ended")
}

fn reset_within_secret(ports: Ports) {
  var call = start_call(ports, ["secret hunter2"])
  var carol = call.pair.admit("carol", 1)
  call.ann_stream.socket.add("try hun".bytes)
  if call.bob_stream.connection.read_exact(7) != "try hun" { panic("the traffic was altered") }
  net.reset(call.ann_stream.socket)
  if call.bob_stream.read_rest() != ("", :aborted) { panic("a reset looked like a clean close") }
  if carol.read_copy() != "ann> try ***\\\nended\n" { panic("wrong text") }
}

// The reset only counts once a write to that stream has failed.
fn reset_after_close(ports: Ports) {
  var call = start_call(ports, [])
  var carol = call.pair.admit("carol", 1)
  call.ann_stream.say("hi")
  Net.shutdown(call.ann_stream.socket)
  if call.bob_stream.read_rest() != ("hi\n", :closed) { panic("a close wasn't passed on") }
  net.reset(call.ann_stream.socket)
  _ = tasks.sleep(1s)
  call.pair.bob.say("who")
  if call.pair.bob.wait_for("watchers") != "watchers 1 carol" { panic("the watching stopped") }
  call.bob_stream.say("ok")
  if call.pair.bob.line() != "ended" { panic("a failed write didn't end the session") }
  if carol.read_copy() != "ann> hi\nbob> ok\nended\n" { panic("wrong text") }
}

fn reset_before_start(ports: Ports) {
  var pair = clients.pair(ports, [])
  var carol = pair.admit("carol", 1)
  ann_stream = connect(ports.callers, pair.ann_greeting)
  _ = send_what_fits(ann_stream.socket.id(), "hello\n")
  net.reset(ann_stream.socket)
  _ = tasks.sleep(5s)
  var bob_stream = connect(ports.callers, pair.bob_greeting)
  if bob_stream.read_rest() != ("hello\n", :aborted) { panic("early traffic was lost") }
  if carol.read_copy() != "ann> hello\nended\n" { panic("an observer missed early traffic") }
}

fn early_traffic(ports: Ports) {
  var pair = clients.pair(ports, ["secret hunter2"])
  var carol = pair.admit("carol", 1)
  ann_stream = connect(ports.callers, "{pair.ann_greeting}\ntry hunter2")
  Net.close(ann_stream.socket)
  _ = tasks.sleep(20ms)
  var bob_stream = connect(ports.callers, "{pair.bob_greeting}\n{"x".repeat(4999)}")
  if bob_stream.read_rest().0 != "try hunter2\n" { panic("early traffic was lost") }
  Net.close(bob_stream.socket)
  if not carol.read_copy().contains("ann> try *******\n") {
    panic("an observer missed early traffic")
  }
}

// Returns once the relay has stopped the sender.
fn keep_sending(socket: net.ConnId, packet: Str, pause: Duration) {
  while Net.write(socket, packet) is :sent { _ = tasks.sleep(pause) }
}

// Bob reads `size` bytes of what Ann keeps sending, and then says his last words and closes.
fn last_words(ports: Ports, packet: Str, pause: Duration, size: Int) {
  var call = start_call(ports, [])
  var carol = call.pair.admit("carol", 1)
  (ann, bob) = (call.ann_stream.socket.id(), call.bob_stream.socket.id())
  (seen, _, _) = tasks.all(
    () => carol.read_copy(),
    () => keep_sending(ann, packet, pause),
    () => {
      var connection = listener.wrap_outgoing(bob, 60s)
      _ = connection.read_exact(size)
      _ = tasks.sleep(pause * 2)
      _ = Net.write(bob, "disk full\n")
      Net.close(bob)
    },
  )
  if call.ann_stream.read_rest().0 != "disk full\n" { panic("a caller's last words were lost") }
  if not seen.contains("bob> disk full\n") and not seen.contains("skipped bob 10 from 0\n") {
    panic("an observer missed a caller's last words")
  }
}

type Exit = close | reset

// Ann sends up to this many lines and leaves. Meanwhile Bob may keep sending, or not read.
data Departure { exit: Exit, lines: Int, is_early: Bool, is_bob_sending: Bool, bob_pause: Duration }

fn numbered_lines(count: Int, word: Str) -> Text {
  List.filled_by(count, number => "{number.zero_pad(91)} {word}\n").join("")
}

// Sends as much as the relay will take, and returns how much has reached it.
fn send_what_fits(socket: net.ConnId, text: Str) -> Int {
  (_, written) = net.write_counted(socket, text, 200ms)
  _ = tasks.sleep(100ms)
  written - Net.unacked_bytes(socket)
}

fn leave(socket: net.ConnId, exit: Exit) {
  match exit {
    :close => Net.close(socket)
    :reset => net.reset(socket)
  }
}

// Checks that an observer's copy accounts for at least `size` bytes of a caller's numbered lines.
fn expect_copy(seen: Str, name: Str, lines: Int, size: Int) {
  var tally = Tally(name, numbered_lines(lines, "*******"))
  for line in seen.lines() { _ = tally.add(line) }
  if tally.size < size { panic("an observer missed text that had reached the relay") }
}

fn check_departure(ports: Ports, departure: Departure) {
  var pair = clients.pair(ports, ["secret hunter2"])
  var carol = pair.admit("carol", 1)
  ann_stream = connect(ports.callers, pair.ann_greeting)
  (ann, text) = (ann_stream.socket.id(), numbered_lines(departure.lines, "hunter2"))
  var reached = 0
  if departure.is_early {
    reached = send_what_fits(ann, text)
    leave(ann, departure.exit)
    _ = tasks.sleep(20ms)
  }

  var bob_stream = connect(ports.callers, pair.bob_greeting)
  bob = bob_stream.socket.id()
  ((heard, reason), _) = tasks.all(
    () => {
      if not departure.is_early {
        _ = pair.ann.wait_for("started")
        reached = send_what_fits(ann, text)
        leave(ann, departure.exit)
      }

      _ = tasks.sleep(departure.bob_pause)
      bob_stream.read_rest()
    },
    () => if departure.is_bob_sending { keep_sending(bob, ".", 1ms) },
  )
  if heard.size < reached or not text.starts_with(heard) {
    panic("a caller missed text that had reached the relay")
  }

  if reason is :closed and (departure.exit is :reset or heard != text) {
    panic("a reset looked like a clean close")
  }

  Net.close(bob_stream.socket)
  expect_copy(carol.read_copy(), "ann", departure.lines, heard.size)
}

// The text fits in the other caller's socket, or in the relay's too, or doesn't fit at all.
fn every_departure() -> List<Departure> {
  var departures = List<Departure>()
  for exit in Exit.all {
    for lines in [1, 1000, 3000, 20_000] {
      for is_early in [false, true] {
        for is_bob_sending in [false, true] {
          for bob_pause in [0ms, 300ms] {
            departures.push(Departure { exit, lines, is_early, is_bob_sending, bob_pause })
          }
        }
      }
    }
  }

  departures
}

// Neither caller reads, so the relay is holding text from each when the first one leaves.
fn both_leave(ports: Ports, exit: Exit) {
  var call = start_call(ports, ["secret hunter2"])
  var carol = call.pair.admit("carol", 1)
  (ann, bob) = (call.ann_stream.socket.id(), call.bob_stream.socket.id())
  text = numbered_lines(20_000, "hunter2")
  (from_ann, from_bob) = (send_what_fits(ann, text), send_what_fits(bob, text))
  net.reset(ann)
  leave(bob, exit)
  seen = carol.read_copy()
  expect_copy(seen, "ann", 20_000, from_ann)
  expect_copy(seen, "bob", 20_000, from_bob)
}

fn expect_end_after(edit control: Client, time: Duration) {
  start = Clock.monotonic()
  _ = control.wait_for("ended")
  if not time - 500ms <= Clock.monotonic() - start <= time + 5s {
    panic("a wait had a wrong limit")
  }
}

fn nothing_is_taken(ports: Ports) {
  var call = start_call(ports, ["secret hunter2"])
  var carol = call.pair.admit("carol", 1)
  reached = send_what_fits(call.ann_stream.socket.id(), numbered_lines(20_000, "hunter2"))

  // The limit counts from the break, and not from the stall.
  _ = tasks.sleep(2s)
  net.reset(call.ann_stream.socket)
  expect_end_after(edit call.pair.bob, 10s)
  (heard, reason) = call.bob_stream.read_rest()
  if heard.size >= reached or reason is not :aborted { panic("a stalled caller wasn't reset") }
  expect_copy(carol.read_copy(), "ann", 20_000, reached)
}

fn some_is_taken(ports: Ports) {
  var call = start_call(ports, [])
  reached = send_what_fits(call.ann_stream.socket.id(), numbered_lines(20_000, "hunter2"))
  net.reset(call.ann_stream.socket)
  _ = tasks.sleep(6s)
  first = call.bob_stream.connection.read_exact(130_000)
  _ = tasks.sleep(6s)
  if first.size + call.bob_stream.read_rest().0.size < reached { panic("a slow caller was reset") }
}

fn nobody_comes(ports: Ports, text: Str, time: Duration) {
  var pair = clients.pair(ports, [])
  ann_stream = connect(ports.callers, pair.ann_greeting)
  _ = send_what_fits(ann_stream.socket.id(), text)
  net.reset(ann_stream.socket)
  expect_end_after(edit pair.bob, time)
}

// Bob doesn't read until he has sent more than the sockets can hold.
fn sends_before_reading(ports: Ports) {
  var call = start_call(ports, [])
  reached = send_what_fits(call.ann_stream.socket.id(), numbered_lines(20_000, "hunter2"))
  net.reset(call.ann_stream.socket)
  call.bob_stream.say("x".repeat(5_000_000))
  if call.bob_stream.read_rest().0.size < reached { panic("a caller who was sending lost text") }
}

fn shutdown_resets_streams() {
  var (call, _carol) = clients.with_relay([], ports => {
    var live = start_call(ports, [])
    carol = live.pair.admit("carol", 1)
    live.ann_stream.say("ls")
    if live.bob_stream.line() != "ls" { panic("the traffic was altered") }
    (live, carol)
  })

  for rest in [call.ann_stream.read_rest(), call.bob_stream.read_rest()] {
    if rest != ("", :aborted) { panic("a shutdown looked like a clean close") }
  }
}

fn main() {
  shutdown_resets_streams()
  clients.with_relay([], ports => {
    half_close(ports)
    answer_after_half_close(ports)
    for is_half_closed in [false, true] { reset_is_passed_on(ports, is_half_closed) }
    reset_within_secret(ports)
    for _ in 0..30 { early_traffic(ports) }
    for _ in 0..300 {
      last_words(ports, "x".repeat(16_000), 0ms, size: 100_000)
      last_words(ports, "x", 1ms, size: 5)
    }

    _ = tasks.map(every_departure(), max_tasks: 8, departure => check_departure(ports, departure))
    for exit in Exit.all { both_leave(ports, exit) }
    _ = tasks.all(
      () => reset_after_close(ports),
      () => reset_before_start(ports),
      () => nothing_is_taken(ports),
      () => some_is_taken(ports),
      () => nobody_comes(ports, "hello", 10s),
      () => nobody_comes(ports, "", 0s),
      () => sends_before_reading(ports),
    )
  })
}
