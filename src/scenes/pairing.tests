// A connection's first line, its token, and pairing two callers.
import tasks
import server/scenarios { close }
import ../main { with_server }
import ./helpers {
  bad_line, bad_token, connect_observer, invite, open_session, pair, receive, send, send_last,
  token_in,
}

with scenarios

test "a bad first line closes the connection" {
  with_server(() => {
    expect send_last("a", "hello\nopen ann\n") == bad_line
    expect send_last("b", "x".repeat(9000)) == bad_line
  })
}

test "a code pairs two callers, once" {
  with_server(() => {
    code = open_session("ann")
    expect send_last("guess", "join 1-{"0".repeat(32)} eve\n") == bad_token
    expect send_last("elsewhere", "join 9{code} eve\n") == bad_token
    expect send_last("twin", "join {code} ann\n").starts_with("error name_taken")
    expect send("bob", "join {code} bob\n") == "paired ann\n"
    expect send_last("late", "join {code} eve\n") == bad_token
    expect receive("ann") == "paired bob\n"
  })
}

test "of several callers who join at once, one is paired" {
  with_server(() => {
    code = open_session("ann")
    replies = simulate(only: [], () => tasks.map_index(3, i => send("c{i}", "join {code} c{i}\n")))
    expect replies.sorted() == [bad_token, bad_token, "paired ann\n"]
  })
}

test "a token is good for nothing but its own purpose" {
  with_server(() => {
    code = open_session("cy")
    expect send("cy", "invite eve\n").starts_with("error not_paired")
    pair()
    stream = token_in(send("ann", "ready\n"))
    ticket = invite("carol")
    misuses = ["watch {code}", "watch {stream}", "stream {ticket}", "join {ticket} eve"]
    for name in ["c0", "c1", "c4"] { connect_observer(name) }
    for index, line in misuses { expect send_last("c{index}", "{line}\n") == bad_token }
    expect send_last("c4", "stream {stream}\n").starts_with("error wrong_port")
    expect send_last("c5", "watch {ticket}\n").starts_with("error wrong_port")
    expect send("ann", "invite bob\n").starts_with("error name_taken")
  })
}

test "a caller who leaves before the start ends the session" {
  with_server(() => {
    pair()
    close("ann")
    expect send_last("bob", "") == "ended\n"

    code = open_session("cy")
    close("cy")
    expect send_last("di", "join {code} di\n") == bad_token
  })
}
