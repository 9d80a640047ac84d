// Fills both ports of a relay that has little memory, with the connections that hold the most.
// Newcomers have to be refused, and no session that it let in may be disturbed.
import exec
import tasks
import ./clients { Call, Client, Ports, connect, most_declarations, start_call }

const refusal = "error full: the relay is full"

// Fewer than this would mean that the relay refuses far too soon, and more that it never does.
const least_connections = 12
const most_connections = 100

fn pass_on(edit call: Call, text: Str) {
  call.ann_stream.say(text)
  if call.bob_stream.line() != text { panic("the traffic was altered") }
}

// Overfills the backlog, with bytes that take an observer four times the room.
fn flood(edit call: Call) {
  for _ in 0..50 { pass_on(edit call, "\u{1}".repeat(25_000)) }
}

// Small packets take a backlog the most memory.
fn chatter(edit call: Call) {
  for _ in 0..17_000 { pass_on(edit call, "") }
}

// Returns an observer who is all that's left of a session, or none if it was refused.
fn stall_observer(ports: Ports) -> Client? {
  var call = start_call(ports, most_declarations())
  call.ann.say("invite carol")
  var observer = connect(ports.observers, call.ann.wait_for("watch "))
  if observer.line() == refusal { return none }
  call.ann.say("allow 1")
  call.bob.say("allow 1")
  _ = observer.wait_for("watching")
  for _ in 0..4 {
    flood(edit call)
    _ = tasks.sleep(20ms)
  }

  observer
}

// A client that leaves gives up its place a moment later.
fn has_room_for_caller(ports: Ports) -> Bool {
  _ = tasks.sleep(500ms)
  var caller = connect(ports.callers, "open ann")
  line = caller.line()
  if line != refusal and not line.starts_with("code ") { panic("a caller got a strange answer") }
  line != refusal
}

fn fill(ports: Ports) {
  var observers = List<Client>(), calls = List<Call>()
  while take stall_observer(ports) is some(observer) {
    observers.push(observer)
    if observers.size > most_connections { panic("no observer was refused") }
  }

  if observers.size < least_connections { panic("an observer was refused too soon") }

  // The observers' port is full, and that mustn't take any room from the callers.
  while has_room_for_caller(ports) {
    _ = tasks.sleep(500ms)
    calls.push(start_call(ports, most_declarations()))
    if calls.size * 4 > most_connections { panic("no caller was refused") }
  }

  if calls.size * 4 < least_connections { panic("a caller was refused too soon") }
  for edit call in calls {
    flood(edit call)
    chatter(edit call)
  }

  _ = calls.pop()
  if not has_room_for_caller(ports) { panic("a session that ended left no room") }
}

fn main() {
  clients.with_relay([exec.EnvVar { name: "STET_MEMORY", value: "96M" }], fill)
}
