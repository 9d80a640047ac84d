// The steps that scenes share. Each connection has a name. A caller's control connection and a
// guest's have the name of that person.
import net
import tasks
import server/scenarios { close, connect_to, wait, write_bytes, write_bytes_until }

pub type Who = ann | bob

pub const bad_line = "error bad_line: that isn't a command\n"
pub const bad_token = "error bad_token: that token is unknown or has been used\n"

// Sends text on the named connection, which stays open, and returns what arrives within a second.
pub fn send(connection: Str, text: Str) -> Text {
  write_bytes(connection, text, 1s).bytes().utf8_lossy()
}

pub fn receive(connection: Str) -> Text { send(connection, "") }

// Like `send`, for a connection that the relay should then close.
pub fn send_last(connection: Str, text: Str) -> Text {
  reply = write_bytes(connection, text, 1s)
  expect reply.is_closed()
  reply.bytes().utf8_lossy()
}

// Reads until `size` bytes have arrived or a second has passed.
pub fn receive_all(connection: Str, size: Int) -> Text {
  write_bytes_until(connection, "", 1s, reply => reply.bytes().size >= size).bytes().utf8_lossy()
}

// Stops early if nothing arrives for a second.
pub fn read_up_to(socket: net.Conn, size: Int) -> Text {
  var bytes = List<u8>()
  while bytes.size < size {
    room = size - bytes.size
    if tasks.limit_waits(1s, () => Net.read(socket, edit bytes, room)) is not :ok(_) { break }
  }

  bytes.utf8_lossy()
}

// A token is the last word of the reply that gives it.
pub fn token_in(reply: Str) -> Text { reply.words().last() else panic("there was no reply") }

// Returns the code.
pub fn open_session(name: Str) -> Text { token_in(send(name, "open {name}\n")) }

pub fn join_session(code: Str) {
  expect send("bob", "join {code} bob\n") == "paired ann\n"
  expect receive("ann") == "paired bob\n"
}

pub fn pair() { join_session(open_session("ann")) }

pub fn other_caller(name: Str) -> Text {
  if name == "ann" { "bob" } else { "ann" }
}

pub fn declare(name: Str, declarations: [Str]) {
  if declarations.is_empty() { return }
  expect send(name, "{declarations.join("\n")}\n") == "ok\n".repeat(declarations.size)
}

// The streams are the connections "ann-stream" and "bob-stream".
pub fn start_streams() {
  for name in ["ann", "bob"] { expect send("{name}-stream", send(name, "ready\n")) == "" }
  expect_both_told("started\n")
}

// Pairs Ann and Bob, and starts their streams.
pub fn start_session(ann_declares: [Str] = [], bob_declares: [Str] = []) {
  pair()
  declare("ann", ann_declares)
  declare("bob", bob_declares)
  start_streams()
}

// The same, with Carol watching as guest 1.
pub fn start_watched(ann_declares: [Str] = [], bob_declares: [Str] = []) {
  start_session(ann_declares, bob_declares)
  expect admit("carol", 1) == "watching ann 0 bob 0\n"
}

pub fn close_streams(pause: Duration = 0s) {
  for name in ["ann-stream", "bob-stream"] {
    close(name)
    if pause > 0s { wait(pause) }
  }
}

// Closes what's left of a session that has ended, so that a test can start another.
pub fn free_names() {
  for name in ["ann", "bob", "carol"] { close(name) }
}

// Sends traffic, and checks that the other caller has all of it at once.
pub fn say(name: Str, text: Str) {
  _ = send("{name}-stream", text)
  expect receive("{other_caller(name)}-stream") == text
}

pub fn expect_both_told(notices: Str) {
  for name in ["ann", "bob"] { expect receive(name) == notices }
}

// Gives a command, and checks that both callers get just this notice.
pub fn announce(name: Str, command: Str, notice: Str) {
  expect send(name, "{command}\n") == "{notice}\n"
  expect receive(other_caller(name)) == "{notice}\n"
}

pub fn set_topic(name: Str, text: Str) { announce(name, "topic {text}", "topic {name} {text}") }

pub fn connect_observer(connection: Str) { connect_to(connection, 9000) }

// Ann invites a guest. Returns the ticket.
pub fn invite(name: Str) -> Text { token_in(send("ann", "invite {name}\n")) }

// The guest's connection has its name.
pub fn ask_to_watch(name: Str) {
  connect_observer(name)
  expect send(name, "watch {invite(name)}\n") == "waiting\n"
  for caller in ["ann", "bob"] { _ = receive(caller) }
}

// Returns the first line that the observer gets.
pub fn admit(name: Str, number: Int) -> Text {
  ask_to_watch(name)
  _ = send("ann", "allow {number}\n")
  for reply in [send("bob", "allow {number}\n"), receive("ann")] {
    expect reply.ends_with("watching {number} {name}\n")
  }

  receive(name)
}

// Carol has a plain socket here, so that she can read a little at a time.
pub fn admit_on_socket() -> net.Conn {
  carol = net.connect("127.0.0.1", 9000)
  carol.add("watch {invite("carol")}\n".bytes)
  wait(1s)
  for name in ["ann", "bob"] { _ = send(name, "allow 1\n") }
  _ = receive("ann")
  expect read_up_to(carol, 100) == "waiting\nwatching ann 0 bob 0\n"
  carol
}
