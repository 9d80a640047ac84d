// The callers' own traffic. test/endings.stet has the endings that take real sockets.
import server/scenarios { close, wait, write_bytes }
import ../main { with_server }
import ./helpers { bad_token, pair, receive, send, send_last, start_session }

with scenarios

test "every byte value passes unchanged, both ways" {
  with_server(() => {
    start_session()
    bytes = List.filled_by(256, i => u8(i))
    for (sender, receiver) in [("ann-stream", "bob-stream"), ("bob-stream", "ann-stream")] {
      _ = write_bytes(sender, bytes, 1s)
      expect write_bytes(receiver, "", 1s).bytes() == bytes
    }
  })
}

test "what a caller sends early is kept, and a stream's token works once" {
  with_server(() => {
    pair()
    greeting = send("ann", "ready\n")
    expect send("ann", "ready\n").starts_with("error already_ready")
    expect send("ann-stream", "{greeting}GET / HTTP/1.1\r\n") == ""
    expect send_last("thief", greeting) == bad_token
    close("ann-stream")
    expect send_last("bob-stream", send("bob", "ready\n")) == "GET / HTTP/1.1\r\n"
  })
}

test "a stream that's waiting for its peer is closed if the session ends" {
  with_server(() => {
    pair()
    expect send("ann-stream", send("ann", "ready\n")) == ""
    close("bob")
    expect send_last("ann-stream", "") == ""
  })
}

test "a caller that pauses its reading loses nothing" {
  with_server(() => {
    start_session()
    text = "0123456789".repeat(10_000)
    _ = send("ann-stream", text)
    wait(2h)
    expect send("ann", "who\n") == "watchers\n"
    expect send("bob-stream", "back") == text
    expect receive("ann-stream") == "back"
  })
}

test "traffic goes on without the control connections" {
  with_server(() => {
    start_session()
    close("ann")
    expect receive("bob") == "gone ann\n"
    close("bob")
    _ = send("ann-stream", "still here")
    expect receive("bob-stream") == "still here"
  })
}

test "a session ends when both streams have closed, and not for being quiet" {
  with_server(() => {
    start_session()
    wait(24h)
    _ = send("ann-stream", "bye")
    close("ann-stream")
    expect send_last("bob-stream", "") == "bye"
    close("bob-stream")
    for name in ["ann", "bob"] { expect send_last(name, "") == "ended\n" }
  })
}
