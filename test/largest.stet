// Runs the largest sessions through the built relay: the most and longest rules, topics and
// traffic, with the most observers. A simulation can't show what those take in time and memory.
import tasks
import server/listener
import ./clients { Call, Client, Ports, close_marker, open_marker, prompts, secrets, start_call }
import ./tally { Tally }

// Reads a whole transcript of `count` repeats of a block from ann, and returns how much was
// skipped.
fn check_transcript(edit observer: Client, masked_block: [u8], count: Int) -> Int {
  var tally = Tally("ann", masked_block, count)
  loop {
    line = observer.line()
    if line == "ended" { break }
    if not tally.add(line) { panic("unknown notice") }
  }

  if tally.size != count * masked_block.size { panic("some bytes were neither shown nor reported") }
  tally.skipped
}

// Each caller declares all that it may, at full length. Half of the 32 observers read nothing until
// the callers have finished, which they couldn't do if they had to wait for those.
fn largest_session(ports: Ports) {
  var call = start_call(ports, clients.most_declarations())
  var reading = List<Client>(), stalled = List<Client>()
  for number in 1..=16 { reading.push(call.pair.admit("guest{number}", number)) }
  for number in 17..=32 { stalled.push(call.pair.admit("guest{number}", number)) }

  filler = "some ordinary output\n".repeat(3000)
  block = "{filler}{secrets[31]} {open_marker}pin{close_marker}\n{prompts[7]}pin\n"
  masked_block = "{filler}{"*".repeat(2048)} {open_marker}{"*".repeat(2051)}\n{prompts[7]}***\n"
  count = 1000
  (sender, receiver) = (call.ann_stream.socket.id(), call.bob_stream.socket.id())
  _ = tasks.all(
    () => tasks.each(edit reading, (_, observer) => {
      _ = check_transcript(edit observer, masked_block, count)
    }),
    () => {
      var connection = listener.wrap_outgoing(sender, 60s)
      for _ in 0..count { connection.send(block) }
      Net.shutdown(sender)
    },
    () => {
      var connection = listener.wrap_outgoing(receiver, 60s)
      for _ in 0..count {
        if connection.read_exact(block.size) != block { panic("the traffic was altered") }
      }

      Net.shutdown(receiver)
    },
  )

  for edit observer in stalled {
    if check_transcript(edit observer, masked_block, count) == 0 { panic("nothing was skipped") }
  }
}

// The most and longest markers, with an opening and a closing one ending at nearly every byte.
fn overlapping_markers(ports: Ports) {
  (open, close) = ("a".repeat(2048), "a".repeat(2047))
  var call = start_call(ports, List.filled(8, "markers {open} {close}"))
  private = "{"a".repeat(500_000)} pin {close}"
  check_long_line(edit call, "{open}{private} ok", "{open}{"*".repeat(private.size)} ok")
}

// The most and longest prompts, each ending at nearly every byte.
fn overlapping_prompts(ports: Ports) {
  prompt = "a".repeat(2048)
  var call = start_call(ports, List.filled(8, "prompt {prompt}"))
  rest = "{"a".repeat(500_000)} pin"
  check_long_line(edit call, "{prompt}{rest}", "{prompt}{"*".repeat(rest.size)}")
}

fn check_long_line(edit call: Call, text: Str, masked: Str) {
  var observer = call.pair.admit("carol", 1)
  sender = call.ann_stream.socket.id()
  _ = tasks.all(
    () => {
      if call.bob_stream.line() != text { panic("the traffic was altered") }
      Net.shutdown(call.bob_stream.socket)
    },
    () => {
      var connection = listener.wrap_outgoing(sender, 60s)
      connection.send("{text}\n")
      Net.shutdown(sender)
    },
  )

  if check_transcript(edit observer, "{masked}\n", 1) != 0 { panic("some text was skipped") }
}

const topic_count = 2000

fn long_topic(number: Int, word: Str) -> Text { "{number.zero_pad(192)} {word}" }

// Topics may be missed, but they come in order and masked, and the last one comes before the end.
fn check_topics(observer: Client) {
  var connection = listener.wrap_outgoing(observer.socket.id(), 60s), latest = 0, lines = 0
  loop {
    line = connection.read_line(1000).utf8_lossy()
    if line == "ended" { break }
    if line == "ann> ls" {
      lines += 1
      continue
    }

    ["topic", "bob", digits, _] = line.words().list() else panic("unknown notice")
    number = digits.to_int() else panic("a topic had no number")
    if line != "topic bob {long_topic(number, "*******")}" { panic("wrong topic") }
    if number <= latest { panic("a topic came out of order") }
    latest = number
  }

  if latest != topic_count { panic("the latest topic never came") }
  if lines != topic_count { panic("some traffic was lost") }
}

fn set_topics(edit call: Call) {
  for number in 1..=topic_count {
    text = long_topic(number, "hunter2")
    call.pair.bob.say("topic {text}")
    notices = [call.pair.ann.wait_for("topic "), call.pair.bob.wait_for("topic ")]
    if notices.any(notice => notice != "topic bob {text}") { panic("wrong notice") }
    call.ann_stream.say("ls")
    if call.bob_stream.line() != "ls" { panic("the traffic was altered") }
  }

  Net.shutdown(call.ann_stream.socket)
  Net.shutdown(call.bob_stream.socket)
}

// The longest topics, between lines of traffic, with the most rules to mask them by. Half of the 32
// observers read nothing until the end.
fn many_topics(ports: Ports) {
  var declarations = clients.most_declarations()
  declarations[0] = "secret hunter2"
  var call = start_call(ports, declarations)
  var reading = List<Client>(), stalled = List<Client>()
  for number in 1..=16 { reading.push(call.pair.admit("guest{number}", number)) }
  for number in 17..=32 { stalled.push(call.pair.admit("guest{number}", number)) }

  _ = tasks.all(
    () => set_topics(edit call),
    () => tasks.map(reading, observer => check_topics(observer)),
  )

  for observer in stalled { check_topics(observer) }
}

fn main() {
  clients.with_relay([], ports => {
    largest_session(ports)
    overlapping_markers(ports)
    overlapping_prompts(ports)
    many_topics(ports)
  })
}
