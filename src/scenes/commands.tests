// A control connection's mistakes and limits.
import server/scenarios { wait }
import ../main { with_server }
import ./helpers {
  ask_to_watch, bad_line, pair, receive, say, send, send_last, start_session, start_streams,
  start_watched,
}

with scenarios

test "a declaration that's refused ends the session before it can start" {
  with_server(() => {
    pair()
    expect send("ann", "secret x\n".repeat(32) + "markers < >\n".repeat(8)) == "ok\n".repeat(40)
    for name in ["ann", "bob"] {
      expect send(name, "prompt :\n".repeat(8)) == "ok\n".repeat(8)
    }

    line = each("secret y", "markers ( )", "prompt y", "prompt-hex 3a", "secert y")
    reply = send_last("ann", "{line}\nready\n")
    expect reply.starts_with(if line == "secert y" { bad_line } else { "error too_many" })
    expect reply.lines().size == 1
    expect send_last("bob", "") == "ended\n"
  })
}

test "after ready, a mistake is only refused" {
  with_server(() => {
    start_session()
    expect send("ann", "oops\nsecret late\n")
      == "{bad_line}error already_ready: you have already said ready\n"
    expect receive("bob") == ""
  })
}

test "a line that's too long before the start ends the session" {
  with_server(() => {
    pair()
    if each(false, true) { _ = send("ann", "ready\n") }
    expect send_last("ann", "secret {"x".repeat(8250)}\nready\n") == bad_line
    expect send_last("bob", "") == "ended\n"
  })
}

test "a line of 8,257 bytes closes a control connection, even after ready" {
  with_server(() => {
    start_watched()
    end = each("\n", "\r\n")
    expect send("ann", "{"who".pad_end(8256)}{end}") == "watchers 1 carol\n"
    expect send_last("ann", "{"who".pad_end(8257)}{end}who\n") == bad_line
    expect receive("bob") == "gone ann\nleft 1 carol\n"
    say("ann", "x".repeat(9000))
    expect send_last("carol", "") == "ended\n"
  })
}

// Bob causes more notices than Ann's connection can hold unread. Returns them.
fn flood_with_notices() -> Text {
  name = "x".repeat(32)
  var commands = "", notices = ""
  for number in 2..=700 {
    commands.add("invite {name}\nremove {number}\n")
    notices.add("invited {number} {name} by bob\nremoved {number} {name} by bob\n")
  }

  expect not send("bob", commands).contains("error")
  notices
}

test "a caller may leave its notices unread for a minute, and no longer" {
  with_server(() => {
    start_watched()
    notices = flood_with_notices()
    wait(55s)
    expect receive("bob") == ""
    if each("reads", "never reads") == "reads" {
      expect receive("ann") == notices
      wait(2m)
      say("ann", "hi\n")
      expect receive("carol") == "ann> hi\n"
    } else {
      wait(5s)
      expect receive("bob") == "gone ann\nleft 1 carol\n"
      say("ann", "hi\n")
      expect send_last("carol", "") == "ended\n"
    }
  })
}

test "no guest, and no caller who is still typing, is closed for being quiet" {
  with_server(() => {
    pair()
    ask_to_watch("carol")
    expect send("ann", "wh") == ""
    wait(24h)
    expect send("ann", "o\nallow 1\n") == "watchers\nallowed 1 carol by ann\n"
    _ = send("bob", "allow 1\n")
    _ = receive("ann")
    start_streams()
    wait(24h)
    say("ann", "hi\n")
    expect receive("carol") == "watching ann 0 bob 0\nann> hi\n"
  })
}
