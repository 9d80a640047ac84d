// Setting a topic, what observers read of it, and how it's masked.
import fake_net
import tasks
import server/scenarios { close, wait, write_bytes_until }
import ../main { with_server }
import ./helpers {
  admit, announce, ask_to_watch, bad_line, close_streams, declare, join_session, open_session, pair,
  receive, receive_all, say, send, send_last, set_topic, start_streams, start_watched,
}

with scenarios

test "both callers are told of each topic, even a repeat, and neither stream is" {
  with_server(() => {
    pair()
    set_topic("bob", "Before ready")
    start_streams()
    for name in ["ann", "ann", "bob"] { set_topic(name, `Why is  C:\ full?`) }
    for name in ["ann-stream", "bob-stream"] { expect receive(name) == "" }
  })
}

test "a topic needs both callers to be there, but not to be ready" {
  with_server(() => {
    code = open_session("ann")
    expect send("ann", "topic Early\n") == "error not_paired: the other caller hasn't joined yet\n"
    join_session(code)
    set_topic("ann", `See C:\logs`)
    start_streams()
    expect admit("carol", 1) == "watching ann 0 bob 0\ntopic ann See C:\\logs\n"
    ask_to_watch("dave")
    close("bob")
    _ = receive("ann")
    expect send("ann", "topic Alone\n")
      == "error caller_gone: nobody can watch once a caller has gone\n"
    for name in ["carol", "dave"] { expect send_last(name, "") == "ended\n" }
    say("ann", "still here")
  })
}

test "a topic that's malformed ends the session before ready, as any bad line does" {
  with_server(() => {
    pair()
    expect send_last("ann", "topic a \nready\n") == bad_line
    expect send_last("bob", "") == "ended\n"
  })
}

test "a malformed topic leaves the last one in place" {
  with_server(() => {
    start_watched()
    longest = "x".repeat(200)
    set_topic("bob", longest)
    for line in ["topic {longest}x", "topic", "topic a ", "topic a\tb"] {
      expect send("bob", "{line}\n") == bad_line
    }

    expect receive("ann") == ""
    expect admit("dave", 2) == "watching ann 0 bob 0\ntopic bob {longest}\n"
  })
}

test "callers who set topics at the same time are told the same, and observers end with the last" {
  with_server(() => {
    start_watched()
    ask_to_watch("dave")
    announce("ann", "allow 2", "allowed 2 dave by ann")
    actions = [("ann", "topic a1\ntopic a2\n"), ("bob", "topic b1\nallow 2\ntopic b2\n")]
    replies = simulate(only: [], () => tasks.map(actions, ((name, text)) => send(name, text)))
    expect replies[0] == replies[1]
    told = replies[0].lines().filter(line => line.starts_with("topic "))
    expect told.sorted_by(line => line.contains("bob"))
      == ["topic ann a1", "topic ann a2", "topic bob b1", "topic bob b2"]
    for (name, greeting) in [("carol", ""), ("dave", "watching ann 0 bob 0\n")] {
      heard = receive(name)
      seen = (heard.strip_prefix(greeting) else panic("a topic came too soon")).lines()
      expect seen == told.filter(line => seen.has(line)) and seen.last() == told.last()
    }
  })
}

test "an observer is sent each topic without waiting for traffic, even a repeat" {
  with_server(() => {
    start_watched()
    for _ in 0..2 {
      set_topic("ann", "Why is the disk full?")
      expect receive("carol") == "topic ann Why is the disk full?\n"
    }

    say("ann", "df\n")
    expect receive("carol") == "ann> df\n"
  })
}

test "a latecomer reads just the current topic, and only once both have allowed it" {
  with_server(() => {
    start_watched()
    set_topic("ann", "Disk")
    say("ann", "df\n")
    ask_to_watch("dave")
    announce("ann", "allow 2", "allowed 2 dave by ann")
    set_topic("bob", "Old logs")
    expect receive("dave") == ""
    _ = send("bob", "allow 2\n")
    expect receive("dave") == "watching ann 3 bob 0\ntopic bob Old logs\n"
  })
}

test "a topic is shown while a caller is hiding, and breaks an unfinished line" {
  with_server(() => {
    start_watched()
    announce("ann", "hide", "hiding ann")
    say("ann", "ab")
    set_topic("ann", "Back in a minute")
    say("ann", "c")
    announce("ann", "show", "showing")
    say("ann", "d\n")
    expect receive("carol") == "ann> **\\\ntopic ann Back in a minute\nann> *d\n"
  })
}

test "an observer who was removed gets no later topic" {
  with_server(() => {
    start_watched()
    set_topic("ann", "One")
    announce("ann", "remove 1", "removed 1 carol by ann")
    for _ in 0..2 { set_topic("bob", "Two") }
    expect send_last("carol", "") == "topic ann One\nremoved\n"
  })
}

test "an observer who keeps reading misses none of several topics in quick succession" {
  with_server(() => {
    fake_net.Network.set_faults(fake_net.no_faults)
    start_watched()
    due = List.filled_by(20, step => "topic ann Step {step}\n").join("")
    (_, seen) = tasks.all(
      () => for step in 0..20 {
        _ = write_bytes_until("ann", "topic Step {step}\n", 0s, _ => true)
        _ = tasks.sleep(1ms)
      },
      () => receive_all("carol", due.size),
    )
    expect seen == due
  })
}

test "an observer who is behind gets the latest topic and all the text, before any end" {
  with_server(() => {
    start_watched()
    for _ in 0..10 { say("ann", "x".repeat(30_000)) }
    for text in ["One", "Two"] { set_topic("bob", text) }
    say("ann", "y\n")
    ending = each("none", "streams close", "caller hangs up")
    if ending == "streams close" { close_streams() }
    if ending == "caller hangs up" { close("bob") }
    wait(1s)
    seen = receive("carol")
    expect seen.replace("x", "")
      == "ann> \\\ntopic bob Two\nann> y\n{if ending == "none" { "" } else { "ended\n" }}"
    expect seen.count("x") == 300_000
  })
}

test "secrets and private text in a topic are masked for observers, and not for callers" {
  with_server(() => {
    start_watched(["secret hunter2", "prompt PIN:"], ["secret r2d2", "markers [[ ]]"])
    topics = [
      ("Try hunter2d2 now", "Try ********* now"),
      ("It's [[1234]] or [[56", "It's [[****** or [[**"),
      ("The PIN: a hunt", "The PIN: a hunt"),
    ]
    for name in ["ann", "bob"] {
      for (text, seen) in topics {
        set_topic(name, text)
        expect receive("carol") == "topic {name} {seen}\n"
      }
    }
  })
}

test "a topic is masked by all that has been declared when it's sent" {
  with_server(() => {
    pair()
    declare("ann", ["secret red"])
    _ = admit("carol", 1)
    set_topic("ann", "red or blue")
    expect receive("carol") == "topic ann *** or blue\n"
    declare("bob", ["secret blue"])
    expect admit("dave", 2) == "watching ann 0 bob 0\ntopic ann *** or ****\n"
    expect receive("carol") == ""
  })
}

test "a topic neither starts nor ends a secret, private text or an answer in the traffic" {
  with_server(() => {
    start_watched(["secret hunter2", "markers < >", "prompt PIN:"])
    (before, text, after, seen) = each(
      ("hun", "x", "ter2\n", "topic ann x\nann> *******\n"),
      ("", "hun", "ter2\n", "topic ann hun\nann> ter2\n"),
      ("<", "a>", "b>\n", "ann> <\\\ntopic ann a>\nann> **\n"),
      ("PIN:", "x", "12\n", "ann> PIN:\\\ntopic ann x\nann> **\n"),
      ("", "PIN: <", "ok\n", "topic ann PIN: <\nann> ok\n"),
    )
    say("ann", before)
    set_topic("ann", text)
    say("ann", after)
    expect receive("carol") == seen
  })
}
