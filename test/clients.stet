// Starts the built relay, and plays its callers and observers. A script runs with the program's
// path in PROGRAM, and two free ports from PORT on.
import codec
import exec
import net
import settings
import tasks
import unix
import server/listener { Connection }

pub data Ports { callers: net.Port, observers: net.Port }

pub const full_refusal = "error full: the relay is full"

// `connection` only refers to the socket, which is closed when this is dropped.
pub data Client { socket: net.Conn, connection: Connection }

pub fn connect(port: net.Port, greeting: Str) -> Client {
  socket = net.connect("127.0.0.1", port)
  var client = Client { connection: listener.wrap_outgoing(socket.id(), 60s), socket }
  client.say(greeting)
  client
}

pub fn Client.say(edit self, line: Str) { @socket.add("{line}\n".bytes) }

pub fn Client.line(edit self) -> Text { @connection.read_line(1 << 20).utf8_lossy() }

// Returns the next line that begins with `prefix`.
pub fn Client.wait_for(edit self, prefix: Str) -> Text {
  loop {
    line = @line()
    if line.starts_with(prefix) { return line }
    if line.starts_with("error") { panic("a command was refused") }
  }
}

// Returns all that's left, and how the connection ended.
pub fn Client.read_rest(edit self) -> (Text, listener.EndReason) {
  var bytes = List<u8>()
  loop {
    more = @connection.read_some(1 << 16) catch reason { return (bytes.utf8_lossy(), reason) }
    bytes.extend(more)
  }
}

// Reads an observer's copy, which has to end with `ended` and a clean close.
pub fn Client.read_copy(edit self) -> Text {
  (seen, reason) = @read_rest()
  if not seen.ends_with("\nended\n") or reason is not :closed { panic("a copy had no end") }
  seen
}

// The control connections of two callers who are ready, and the first lines of their streams.
pub data Pair {
  ports: Ports,
  opener: Text,
  ann: Client,
  bob: Client,
  ann_greeting: Text,
  bob_greeting: Text,
}

pub fn pair(ports: Ports, declarations: [Text], opener: Str = "ann") -> Pair {
  var ann = connect(ports.callers, "open {opener}")
  var bob = connect(ports.callers, "join {ann.wait_for("code ").trim_prefix("code ")} bob")
  for line in declarations + ["ready"] {
    ann.say(line)
    bob.say(line)
  }

  (ann_greeting, bob_greeting) = (ann.wait_for("stream "), bob.wait_for("stream "))
  Pair { ports, opener, ann, bob, ann_greeting, bob_greeting }
}

// Returns a guest who has asked to watch, or none if the observers' port is full.
pub fn Pair.invite(edit self, name: Str) -> Client? {
  @ann.say("invite {name}")
  var guest = connect(@ports.observers, @ann.wait_for("watch "))
  match guest.line() {
    "waiting" => guest
    answer if answer == full_refusal => none
    else => panic("a guest got a strange answer")
  }
}

pub fn Pair.allow(edit self, edit guest: Client, number: Int) {
  @ann.say("allow {number}")
  @bob.say("allow {number}")
  _ = guest.wait_for("watching {@opener} 0 bob 0")
}

// Returns a guest who is watching from the first byte.
pub fn Pair.admit(edit self, name: Str, number: Int) -> Client {
  var guest = @invite(name) else panic("a guest was refused")
  @allow(edit guest, number)
  guest
}

// A pair whose streams are attached.
pub data Call { pair: Pair, ann_stream: Client, bob_stream: Client }

pub fn start_call(ports: Ports, declarations: [Text], opener: Str = "ann") -> Call {
  var callers = pair(ports, declarations, opener)
  ann_stream = connect(ports.callers, callers.ann_greeting)
  bob_stream = connect(ports.callers, callers.bob_greeting)
  _ = callers.ann.wait_for("started")
  Call { pair: callers, ann_stream, bob_stream }
}

pub const long_line: Text = "{"x".repeat(99)}\n"

// Ann sends long lines a hundred at a time, and slowly enough for the relay to keep up.
pub fn Call.send_lines(self, count: Int) {
  for sent in 0..count by 100 {
    @ann_stream.socket.add(long_line.repeat(min(count - sent, 100)).bytes)
    _ = tasks.sleep(12ms)
  }
}

// Ann sends long lines, and Bob reads them. Returns an observer's copy.
pub fn Call.pass_lines(edit self, count: Int) -> Text {
  for sent in 0..count by 100 {
    size = min(count - sent, 100)
    @send_lines(size)
    _ = @bob_stream.connection.read_exact(size * long_line.size)
  }

  "ann> {long_line}".repeat(count)
}

pub fn Call.set_last_topic(edit self) {
  @pair.ann.say("topic Last")
  _ = @pair.ann.wait_for("topic ")
}

pub fn Call.close_streams(edit self) {
  Net.close(@ann_stream.socket)
  Net.close(@bob_stream.socket)
  _ = @pair.ann.wait_for("ended")
}

// All that one caller may declare, at full length.
pub const secrets: List<Text> = List.filled_by(32, i => "S{i.zero_pad(2047)}")
pub const open_marker: Text = "<".repeat(2048)
pub const close_marker: Text = ">".repeat(2048)
pub const prompts: List<Text> = List.filled_by(8, i => "P{i.zero_pad(2047)}")

pub fn most_declarations() -> List<Text> {
  markers = "markers-hex {codec.hex(open_marker)} {codec.hex(close_marker)}"
  secrets.map(secret => "secret {secret}")
    + List.filled(8, markers)
    + prompts.map(prompt => "prompt-hex {codec.hex(prompt)}")
}

// Runs the check on a new relay, and returns its result once SIGTERM has stopped that relay.
pub fn with_relay<R, E>(variables: [exec.EnvVar], check: fn(Ports) -> R fails E) -> R {
  program = Env.get("PROGRAM") else panic("PROGRAM isn't set")
  callers = settings.port("PORT") else panic("PORT isn't set")
  ports = Ports { callers, observers: net.Port.of(Int(callers) + 1) else panic("PORT is too high") }
  command = exec.any_program(program, [
    "--callers",
    "127.0.0.1:{ports.callers}",
    "--observers",
    "127.0.0.1:{ports.observers}",
  ])
  start = exec.Start { output: :pipe, error: :inherit, settings: variables }
  :started(server) = exec.start(command, start) else panic("the relay didn't start")
  output = Exec.stream(server, :output) else panic("the relay has no output")
  var ready_lines = 0
  while ready_lines < 2 {
    ready_lines += (output.next() else panic("the relay didn't start")).count(byte => byte == '\n')
  }

  outcome = check(ports)

  // On Windows, :term is a kill.
  stopped = exec.stop(server, :term, 10s)
  if stopped is not :exited(0) and Process.system() is not :windows {
    panic("the relay didn't stop cleanly")
  }

  outcome
}
