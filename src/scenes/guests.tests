// Inviting, allowing and removing guests.
import tasks
import server/scenarios { close }
import ../main { with_server }
import ./helpers {
  admit, admit_on_socket, announce, ask_to_watch, bad_token, connect_observer, expect_both_told,
  invite, pair, read_up_to, receive, say, send, send_last, start_session, start_watched,
}

with scenarios

test "both callers are told of each step that a guest takes" {
  with_server(() => {
    pair()
    [invited, ticket] = send("ann", "invite carol\n").lines() else panic("there was no ticket")
    expect invited == "invited 1 carol by ann" and receive("bob") == "{invited}\n"

    for name in ["carol", "thief"] { connect_observer(name) }
    expect send("carol", "{ticket}\n") == "waiting\n"
    expect send_last("thief", "{ticket}\n") == bad_token
    expect_both_told("asking 1 carol from 127.0.0.1\n")

    expect send("bob", "allow 1\nwho\n") == "allowed 1 carol by bob\nwatchers\n"
    expect send("ann", "allow 1\nwho\n")
      == "allowed 1 carol by bob\nallowed 1 carol by ann\nwatching 1 carol\nwatchers 1 carol\n"
    expect receive("bob") == "allowed 1 carol by ann\nwatching 1 carol\n"
    expect receive("carol") == "watching ann 0 bob 0\n"

    close("carol")
    expect_both_told("left 1 carol\n")
  })
}

test "a guest sees nothing from before the second consent, even if it was held" {
  with_server(() => {
    start_session(["secret hunter2"])
    ask_to_watch("carol")
    _ = send("ann", "allow 1\n")
    say("ann", "before hun")
    say("bob", "hun")
    expect receive("carol") == ""

    _ = send("bob", "allow 1\n")
    say("ann", "ter2!\n")
    say("bob", "ch\n")
    expect receive("carol") == "watching ann 10 bob 3\nann> ****!\nbob> ch\n"
  })
}

test "nothing that an observer sends reaches a caller" {
  with_server(() => {
    start_watched()
    expect send("carol", "remove 1\nrm -rf\n") == ""
    for name in ["ann", "bob", "ann-stream", "bob-stream"] { expect receive(name) == "" }
  })
}

test "either caller can remove an observer, and the others go on watching" {
  with_server(() => {
    start_session()
    for index, name in ["carol", "dave"] { _ = admit(name, index + 1) }
    (remover, other) = each(("ann", "bob"), ("bob", "ann"))
    expect send(remover, "remove 1\n") == "removed 1 carol by {remover}\n"
    expect send(other, "who\n") == "removed 1 carol by {remover}\nwatchers 2 dave\n"
    say("ann", "later\n")
    expect send_last("carol", "") == "removed\n"
    expect receive("dave") == "ann> later\n"
  })
}

test "an invitation can be withdrawn before it's used, and its number isn't used again" {
  with_server(() => {
    start_watched()
    ticket = invite("dave")
    _ = receive("bob")
    announce("bob", "remove 2", "removed 2 dave by bob")
    connect_observer("dave")
    expect send_last("dave", "watch {ticket}\n") == bad_token
    expect send("ann", "invite dave\n").starts_with("invited 3 dave by ann\n")
  })
}

test "when a consent races a removal, everyone ends up agreeing" {
  with_server(() => {
    start_session()
    ask_to_watch("carol")
    _ = send("ann", "allow 1\n")
    _ = receive("bob")
    actions = [("ann", "remove 1\n"), ("bob", "allow 1\n"), ("ann-stream", "hi\n")]
    replies = simulate(only: [], () => tasks.map(actions, ((name, text)) => send(name, text)))
    removal = "removed 1 carol by ann\n"
    was_admitted = replies[0] != removal
    if was_admitted {
      expect replies[0] == "allowed 1 carol by bob\nwatching 1 carol\n{removal}"
      expect replies[1] == replies[0]
    } else {
      refusal = "error no_such_guest: no guest has that number\n"
      expect replies[1].lines().sorted() == "{refusal}{removal}".lines()
    }

    seen = send_last("carol", "")
    expect if was_admitted { seen.ends_with("removed\n") } else { seen == "removed\n" }
    expect receive("bob-stream") == "hi\n"
  })
}

test "an observer who closes her sending side has left, and gets no more" {
  with_server(() => {
    start_session()
    carol = admit_on_socket()
    Net.shutdown(carol)
    expect_both_told("left 1 carol\n")
    say("ann", "ls\n")
    expect read_up_to(carol, 100) == ""
    expect send("ann", "who\n") == "watchers\n"
  })
}

test "watching stops when a caller can no longer be told of it, and traffic doesn't" {
  with_server(() => {
    start_watched()
    ask_to_watch("dave")
    ticket = invite("erin")
    say("ann", "seen\n")
    close("bob")
    say("ann", "unseen\n")
    expect send_last("carol", "") == "ann> seen\nended\n"
    expect send_last("dave", "") == "ended\n"
    connect_observer("erin")
    expect send_last("erin", "watch {ticket}\n").starts_with("error caller_gone")
    expect receive("ann").lines().sorted() == ["gone bob", "left 1 carol", "left 2 dave"]
  })
}
