// Fills both ports of a relay that has little memory, with the connections that hold the most.
// Newcomers have to be refused, and no session or observer that it let in may be disturbed.
import exec
import tasks
import ./clients { Call, Client, Ports, connect, full_refusal, most_declarations, start_call }

// Fewer than this would mean that the relay refuses far too soon, and more that it never does.
const least_connections = 12
const most_connections = 100

fn pass_on(edit call: Call, text: Str) {
  call.ann_stream.say(text)
  if call.bob_stream.line() != text { panic("the traffic was altered") }
}

// Overfills the backlog with blank lines, whose labels take an observer the most room.
fn flood(edit call: Call) {
  lines = "\n".repeat(16_000)
  for _ in 0..80 {
    call.ann_stream.socket.add(lines.bytes)
    if call.bob_stream.connection.read_exact(lines.size) != lines {
      panic("the traffic was altered")
    }
  }
}

// Small packets take a backlog the most memory.
fn chatter(edit call: Call) {
  for _ in 0..17_000 { pass_on(edit call, "") }
}

// Returns an observer who is all that's left of a session, or none if it was refused.
fn stall_observer(ports: Ports) -> Client? {
  var call = start_call(ports, most_declarations(), opener: "a".repeat(32))
  var observer = try call.pair.invite("carol")
  call.pair.allow(edit observer, 1)
  for _ in 0..4 {
    flood(edit call)
    _ = tasks.sleep(20ms)
  }

  observer
}

fn fill_observers_port(ports: Ports) -> List<Client> {
  var observers = List<Client>()
  while take stall_observer(ports) is some(observer) {
    observers.push(observer)
    if observers.size > most_connections { panic("no observer was refused") }
  }

  if observers.size < least_connections { panic("an observer was refused too soon") }
  observers
}

// A client that leaves gives up its place a moment later.
fn has_room_for_caller(ports: Ports) -> Bool {
  _ = tasks.sleep(500ms)
  var caller = connect(ports.callers, "open ann")
  line = caller.line()
  if line != full_refusal and not line.starts_with("code ") {
    panic("a caller got a strange answer")
  }

  line != full_refusal
}

fn fill(ports: Ports) {
  _observers = fill_observers_port(ports)

  // The observers' port is full, and that mustn't take any room from the callers.
  var calls = List<Call>()
  while has_room_for_caller(ports) {
    _ = tasks.sleep(500ms)
    calls.push(start_call(ports, most_declarations()))
    if calls.size * 4 > most_connections { panic("no caller was refused") }
  }

  if calls.size * 4 < least_connections { panic("a caller was refused too soon") }
  for edit call in calls {
    flood(edit call)
    chatter(edit call)
  }

  _ = calls.pop()
  if not has_room_for_caller(ports) { panic("a session that ended left no room") }
}

// Two streams are all that's left of it, so it holds the most that two connections can.
fn busy_call(ports: Ports) -> Call {
  var call = start_call(ports, most_declarations())
  chatter(edit call)
  Net.close(call.pair.ann.socket)
  Net.close(call.pair.bob.socket)
  _ = tasks.sleep(100ms)
  call
}

// The observers stall while the callers already hold all that they can. If memory then ran low, the
// listener would give them only two seconds to read.
fn keep_stalled_observers(ports: Ports) {
  var calls = List<Call>()
  for _ in 0..6 { calls.push(busy_call(ports)) }
  var observers = fill_observers_port(ports)
  _ = tasks.sleep(3s)
  for edit observer in observers { _ = observer.read_copy() }
  for edit call in calls { flood(edit call) }

  // The observers have had everything, but their connections are still open.
  _ = tasks.sleep(6s)
  if stall_observer(ports) is none { panic("an observer who had finished kept a newcomer out") }
}

fn main() {
  variables = [exec.EnvVar { name: "STET_MEMORY", value: "96M" }]
  clients.with_relay(variables, fill)
  clients.with_relay(variables, keep_stalled_observers)
}
