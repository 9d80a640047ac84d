// Compares the whole relay with a plain model of its guests and topics, beside a second session.
import server/scenarios { close }
import ../main { with_server }
import ./helpers {
  Who, ask_to_watch, connect_observer, open_session, receive, say, send, send_last, set_topic,
  start_session, token_in,
}

with scenarios

type Trainee = carol | dave

type Action =
  | bring(Trainee)
  | allow(Who, Trainee)
  | remove(Who, Trainee)
  | leave(Trainee)
  | say(Who)
  | topic(Who, is_long: Bool)

type Actions = List<Action> where it.size <= 12
data Seen { number: Int, allowed_by: Set<Who> = Set() }

// A plain version of the rules about guests and topics.
type Model {
  guests: Map<Trainee, Seen> = Map(),
  last_number: Int = 0,
  sent: [Int; 2] = [0, 0],
  topic_line: Text = "",
}

fn Model.is_watching(self, guest: Trainee) -> Bool {
  @guests.get(guest) is some(seen) and seen.allowed_by.size == 2
}

// Takes the action on the server and in the model, and checks what each guest gets.
fn Model.step(edit self, action: Action) {
  var due = Map<Trainee, Text>()
  match action {
    :bring(guest) => if not @guests.has(guest) {
      ask_to_watch(guest.name)
      @last_number += 1
      @guests[guest] = Seen { number: @last_number }
    }
    :allow(who, guest) => if edit @guests.get(guest) is some(seen) {
      _ = send(who.name, "allow {seen.number}\n")
      if seen.allowed_by.add(who) and seen.allowed_by.size == 2 {
        due[guest] = "watching ann {@sent[0]} bob {@sent[1]}\n{@topic_line}"
      }
    }
    :remove(who, guest) => if @guests.swap_remove(guest) is some(seen) {
      _ = send(who.name, "remove {seen.number}\n")
      expect send_last(guest.name, "") == "removed\n"
      close(guest.name)
    }
    :leave(guest) => if @guests.swap_remove(guest) is not none { close(guest.name) }
    :say(who) => {
      say(who.name, "red blue\n")
      @sent[Int(who)] += 9
      for guest in Trainee.all {
        if @is_watching(guest) { due[guest] = "{who.name}> *** blue\n" }
      }
    }
    :topic(who, is_long) => {
      (text, shown) = if is_long { ("red or blue", "*** or blue") } else { ("re", "re") }
      set_topic(who.name, text)
      @topic_line = "topic {who.name} {shown}\n"
      for guest in Trainee.all {
        if @is_watching(guest) { due[guest] = @topic_line }
      }
    }
  }

  for guest, _ in @guests { expect receive(guest.name) == (due.get(guest) else "") }
}

fn Model.watchers_line(self) -> Text {
  watchers = Trainee.all.filter(guest => @is_watching(guest))
  listed = watchers.sorted_by(guest => @guests[guest].number)
  "watchers{listed.map(guest => " {@guests[guest].number} {guest.name}").join("")}"
}

// Another session, with another secret, whose guest Erin is number 1 too.
fn start_other_session() {
  _ = send("di", "join {open_session("cy")} di\nsecret blue\n")
  for name in ["cy", "di"] {
    _ = send("{name}-stream", "stream {token_in(send(name, "ready\n"))}\n")
  }

  connect_observer("erin")
  _ = send("erin", "watch {token_in(send("cy", "invite erin\n"))}\n")
  for name in ["cy", "di"] { _ = send(name, "allow 1\n") }
  for name in ["cy", "erin"] { _ = receive(name) }
}

test "guests see what a plain model says, and another session sees none of it" (actions: Actions) {
  with_server(() => {
    start_other_session()
    start_session(["secret red"])

    // Few random lists would get as far as a second consent.
    opening: List<Action> = [
      :bring(:carol),
      :bring(:dave),
      :allow(:ann, :carol),
      :allow(:bob, :dave),
    ]
    var model = Model {}
    for action in opening + actions + [:say(:ann)] {
      model.step(action)
      for who in Who.all {
        _ = receive(who.name)
        expect send(who.name, "who\n") == "{model.watchers_line()}\n"
      }
    }

    for name in ["cy", "di", "cy-stream", "di-stream", "erin"] { expect receive(name) == "" }
    _ = send("cy-stream", "red blue\n")
    expect receive("erin") == "cy> red ****\n" and receive("di-stream") == "red blue\n"
    for guest, _ in model.guests { expect receive(guest.name) == "" }
  })
}
