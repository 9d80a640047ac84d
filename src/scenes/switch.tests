// Each caller's switch: `hide` and `show`.
import tasks
import server/scenarios { close, write_bytes_until }
import ../main { with_server }
import ./helpers {
  admit, announce, join_session, open_session, receive, say, send, send_last, start_streams,
  start_watched,
}

with scenarios

test "text is hidden both ways while either caller's switch is on" {
  with_server(() => {
    start_watched()
    say("ann", "a\n")
    announce("ann", "hide", "hiding ann")
    say("bob", "b\n")
    expect send("bob", "show\n") == "error not_hiding: you aren't hiding\n"
    announce("bob", "hide", "hiding ann bob")
    expect send("ann", "hide\n") == "error already_hiding: you are already hiding\n"
    announce("ann", "show", "hiding bob")
    say("ann", "c\n")
    announce("bob", "show", "showing")
    say("ann", "d\n")
    expect receive("carol") == "ann> a\nbob> **\\\nann> **d\n"
  })
}

test "the switch works before ready, once both callers have joined" {
  with_server(() => {
    code = open_session("ann")
    expect send("ann", "hide\nshow\n")
      == "error not_paired: the other caller hasn't joined yet\n".repeat(2)
    join_session(code)
    expect admit("carol", 1) == "watching ann 0 bob 0\n"
    expect send("ann", "show\n").starts_with("error not_hiding")
    announce("ann", "hide", "hiding ann")
    start_streams()
    say("ann", "ab")
    announce("ann", "show", "showing")
    say("ann", "c\n")
    expect receive("carol") == "ann> **c\n"
  })
}

test "guests come and go as usual while a caller is hiding" {
  with_server(() => {
    start_watched()
    announce("bob", "hide", "hiding bob")
    announce("ann", "hide", "hiding ann bob")
    say("ann", "pw\r\n")
    expect admit("dave", 2) == "watching ann 4 bob 0\n"
    expect send("ann", "who\nremove 1\n") == "watchers 1 carol 2 dave\nremoved 1 carol by ann\n"
    expect send_last("carol", "") == "ann> ****\\\nremoved\n"
    say("bob", "pw\n")
    expect receive("dave") == "bob> ***"
  })
}

test "a caller who hangs up while hiding uncovers nothing" {
  with_server(() => {
    start_watched(["secret hunter2"])
    announce("bob", "hide", "hiding bob")
    say("ann", "hun")
    close("bob")
    _ = receive("ann")
    expect send("ann", "hide\nshow\n")
      == "error caller_gone: nobody can watch once a caller has gone\n".repeat(2)
    say("ann", "gry\n")
    expect send_last("carol", "") == "ann> ***\\\nended\n"
  })
}

test "a slow observer gets each byte as it stood when it was relayed" {
  with_server(() => {
    start_watched()
    filler = "x".repeat(30_000)
    for _ in 0..5 { say("ann", filler) }
    say("ann", "seen")
    announce("bob", "hide", "hiding bob")
    say("ann", "pw")
    announce("bob", "show", "showing")
    say("ann", "ok\n")
    announce("ann", "hide", "hiding ann")
    expect receive("carol") == "ann> {filler.repeat(5)}seen**ok\n"
  })
}

test "a switch doesn't change held bytes, and secrets and prompts are followed through it" {
  with_server(() => {
    start_watched(bob_declares: ["secret hunter2", "prompt Password:"])
    say("ann", "hun")
    steps = [("ann", "t hu", "g\n"), ("ann", "hun", "ter2 ok\n"), ("bob", "Password:", "pw\n")]
    for (sender, hidden, later) in steps {
      announce("ann", "hide", "hiding ann")
      say(sender, hidden)
      announce("ann", "show", "showing")
      say("ann", later)
    }

    expect receive("carol") == "ann> hun****g\nann> ******* ok\nbob> *********\\\nann> **\n"
  })
}

test "callers who switch at the same time are told the same, and a hide is in force once it's told" {
  with_server(() => {
    start_watched()
    announce("bob", "hide", "hiding bob")
    (ann_heard, bob_heard) = simulate(
      only: [],
      () => tasks.all(
        () => {
          reply = write_bytes_until("ann", "hide\n", 1s, heard => heard.bytes().contains("ann"))
          say("ann", "pw\n")
          reply.bytes().utf8_lossy() + receive("ann")
        },
        () => send("bob", "show\n"),
      ),
    )
    expect ann_heard == bob_heard
    expect ["hiding ann bob\nhiding ann\n", "showing\nhiding ann\n"].has(ann_heard)
    expect receive("carol") == "ann> ***"
  })
}
