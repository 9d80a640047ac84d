// Checks the built relay for what a simulation can't show: real sockets, threads and the largest
// sizes. It runs with the program's path in PROGRAM, and two free ports from PORT on.
import codec
import exec
import net
import settings
import tasks
import unix
import server/listener { Connection }

data Ports { callers: net.Port, observers: net.Port }

// `connection` only refers to the socket, which is closed when this is dropped.
type Client { socket: net.Conn, connection: Connection }

fn connect(port: net.Port, greeting: Str) -> Client {
  socket = net.connect("127.0.0.1", port)
  var client = Client { connection: listener.wrap_outgoing(socket.id(), 60s), socket }
  client.say(greeting)
  client
}

fn Client.say(edit self, line: Str) { @socket.add("{line}\n".bytes) }

fn Client.line(edit self) -> Text { @connection.read_line(1 << 20).utf8_lossy() }

// Returns the next line that begins with `prefix`.
fn Client.wait_for(edit self, prefix: Str) -> Text {
  loop {
    line = @line()
    if line.starts_with(prefix) { return line }
    if line.starts_with("error") { panic("a command was refused") }
  }
}

type Call { ann: Client, bob: Client, ann_stream: Client, bob_stream: Client }

fn start_call(ports: Ports, declarations: [Text]) -> Call {
  var ann = connect(ports.callers, "open ann")
  var bob = connect(ports.callers, "join {ann.wait_for("code ").trim_prefix("code ")} bob")
  for line in declarations + ["ready"] {
    ann.say(line)
    bob.say(line)
  }

  ann_stream = connect(ports.callers, ann.wait_for("stream "))
  bob_stream = connect(ports.callers, bob.wait_for("stream "))
  _ = ann.wait_for("started")
  Call { ann, bob, ann_stream, bob_stream }
}

fn Call.admit(edit self, ports: Ports, number: Int) -> Client {
  @ann.say("invite guest{number}")
  var observer = connect(ports.observers, @ann.wait_for("watch "))
  _ = observer.wait_for("waiting")
  @ann.say("allow {number}")
  @bob.say("allow {number}")
  _ = observer.wait_for("watching ann 0 bob 0")
  observer
}

// Reads a whole transcript of `count` repeats of a block from ann, and returns how much was
// skipped.
fn check_transcript(edit observer: Client, masked_block: [u8], count: Int) -> Int {
  var at = 0, skipped = 0
  loop {
    line = observer.line()
    if line == "ended" { break }
    if line.strip_prefix("ann> ") is some(text) {
      piece = "{text}\n".trim_suffix("\\\n")
      if not masked_block[at % masked_block.size..].starts_with(piece) { panic("wrong text") }
      at += piece.size
    } else {
      ["skipped", "ann", size, "from", offset] = line.words().list() else panic("unknown notice")
      if offset.to_int() != at { panic("a skip began in the wrong place") }
      gap = size.to_int() else panic("a skip had no size")
      at += gap
      skipped += gap
    }
  }

  if at != count * masked_block.size { panic("some bytes were neither shown nor reported") }
  skipped
}

// Each caller declares all that it may, at full length. Half of the 32 observers read nothing until
// the callers have finished, which they couldn't do if they had to wait for those.
fn largest_session(ports: Ports) {
  secrets = List.filled_by(32, i => "S{i.zero_pad(2047)}")
  (open, close) = ("<".repeat(2048), ">".repeat(2048))
  markers = List.filled(8, "markers-hex {codec.hex(open)} {codec.hex(close)}")
  var call = start_call(ports, secrets.map(secret => "secret {secret}") + markers)
  var reading = List<Client>(), stalled = List<Client>()
  for number in 1..=16 { reading.push(call.admit(ports, number)) }
  for number in 17..=32 { stalled.push(call.admit(ports, number)) }

  filler = "some ordinary output\n".repeat(3000)
  block = "{filler}{secrets[31]} {open}pin{close}\n"
  masked_block = "{filler}{"*".repeat(2048)} {open}{"*".repeat(2051)}\n"
  count = 1000
  (sender, receiver) = (call.ann_stream.socket.id(), call.bob_stream.socket.id())
  _ = tasks.all(
    () => tasks.each(edit reading, (_, observer) => {
      _ = check_transcript(edit observer, masked_block, count)
    }),
    () => {
      var connection = listener.wrap_outgoing(sender, 60s)
      for _ in 0..count { connection.send(block) }
      Net.shutdown(sender)
    },
    () => {
      var connection = listener.wrap_outgoing(receiver, 60s)
      for _ in 0..count {
        if connection.read_exact(block.size) != block { panic("the traffic was altered") }
      }

      Net.shutdown(receiver)
    },
  )

  for edit observer in stalled {
    if check_transcript(edit observer, masked_block, count) == 0 { panic("nothing was skipped") }
  }
}

fn Client.end_reason(edit self) -> listener.EndReason {
  _ = @connection.read_some(1) catch reason { return reason }
  panic("the stream had more bytes than were sent")
}

fn half_close(ports: Ports) {
  var call = start_call(ports, [])
  call.ann_stream.say("question")
  Net.shutdown(call.ann_stream.socket)
  _ = call.bob_stream.wait_for("question")
  if call.bob_stream.end_reason() is not :closed { panic("a close wasn't passed on") }

  // Much of this is still in the relay's socket when the session ends.
  answer = "answer".repeat(50_000)
  call.bob_stream.say(answer)
  Net.shutdown(call.bob_stream.socket)
  _ = tasks.sleep(3s)
  if call.ann_stream.line() != answer { panic("the end of the traffic was lost") }
  if call.ann_stream.end_reason() is not :closed { panic("the last close wasn't clean") }
}

fn reset(ports: Ports, is_half_closed: Bool) {
  var call = start_call(ports, [])
  if is_half_closed {
    Net.shutdown(call.bob_stream.socket)
    if call.ann_stream.end_reason() is not :closed { panic("a close wasn't passed on") }
  }

  Net.reset_on_close(call.ann_stream.socket)
  Net.close(call.ann_stream.socket)
  if call.bob_stream.end_reason() is not :aborted { panic("a reset looked like a clean close") }
  _ = call.bob.wait_for("ended")
}

fn main() {
  program = Env.get("PROGRAM") else panic("PROGRAM isn't set")
  callers = settings.port("PORT") else panic("PORT isn't set")
  ports = Ports { callers, observers: net.Port.of(Int(callers) + 1) else panic("PORT is too high") }
  command = exec.any_program(program, [
    "--callers",
    "127.0.0.1:{ports.callers}",
    "--observers",
    "127.0.0.1:{ports.observers}",
  ])
  :started(server) = exec.start(command, exec.Start { output: :pipe, error: :inherit })
    else panic("the relay didn't start")
  output = Exec.stream(server, :output) else panic("the relay has no output")
  var ready_lines = 0
  while ready_lines < 2 {
    ready_lines += (output.next() else panic("the relay didn't start")).count(byte => byte == '\n')
  }

  largest_session(ports)
  half_close(ports)
  for is_half_closed in [false, true] { reset(ports, is_half_closed) }

  // On Windows, :term is a kill.
  stopped = exec.stop(server, :term, 10s)
  if stopped is not :exited(0) and Process.system() is not :windows {
    panic("the relay didn't stop cleanly")
  }
}
