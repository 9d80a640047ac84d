// Prompts, and the answers that they hide.
import fake_net
import server/scenarios
import ../main { with_server }
import ./helpers { admit, expect_both_told, receive, say, send, start_session, start_watched }

with scenarios

test "either caller's prompt hides the rest of its line, in both directions" {
  with_server(() => {
    start_watched(["prompt Enter PIN:"], ["prompt-hex 3f20"])
    expect send("ann", "prompt x\n") == "error already_ready: you have already said ready\n"
    name = each("ann", "bob")
    say(name, "Enter PIN: 1234\nkey? abc\nx ok\n")
    expect receive("carol") == "{name}> Enter PIN:*****\n{name}> key? ***\n{name}> x ok\n"
    expect_both_told("")
  })
}

const login = [("bob", "Password: "), ("ann", "s3cret\r"), ("bob", "\r\nok\n"), ("ann", "ls\n")]
const after_login = "bob> \\r\nbob> ok\nann> ls\n"
const masked_login: Text = "bob> Password:*\\\nann> ******\\r\\\n{after_login}"

// Returns what Carol reads, with Ann's prompt declared.
fn seen_with_prompt(turns: [(Str, Str)]) -> Text {
  start_watched(["prompt Password:"])
  for (name, text) in turns { say(name, text) }
  receive("carol")
}

test "the answer to a prompt is hidden" {
  with_server(() => { expect seen_with_prompt(login) == masked_login })
}

test "an answer is hidden a byte at a time, and from a latecomer" {
  with_server(() => {
    start_watched(["prompt Password:"])
    for (name, text) in login {
      for at in 0..text.size {
        if text[..at] == "s3c" { expect admit("dave", 2) == "watching ann 3 bob 10\n" }
        say(name, text[at..at + 1])
      }
    }

    expect receive("carol") == masked_login
    expect receive("dave") == "ann> ***\\r\\\n{after_login}"
  })
}

test "an answer's echo is hidden too" {
  turns = [("ann", "Password: "), ("bob", "p"), ("ann", "p"), ("bob", "w\n"), ("ann", "w\nok\n")]
  with_server(() => {
    expect seen_with_prompt(turns)
      == "ann> Password:*\\\nbob> *\\\nann> *\\\nbob> *\nann> *\nann> ok\n"
  })
}

test "the LF of an earlier CR doesn't end an answer" {
  prompt = ("bob", "Password:\n")
  with_server(() => {
    expect seen_with_prompt([prompt, ("ann", "one\r"), prompt, ("ann", "\ntwo\r\nls\n")])
      == "bob> Password:\nann> ***\\r\\\nbob> Password:\nann> \nann> ***\\r\nann> ls\n"
  })
}

test "prompts don't queue up" {
  with_server(() => {
    expect seen_with_prompt([("bob", "Password:\nPassword:\n"), ("ann", "\nls\n")])
      == "bob> Password:\nbob> Password:\nann> \nann> ls\n"
  })
}

test "a prompt counts while it's held back or unwatched, and leaves earlier bytes alone" {
  with_server(() => {
    start_session(["prompt PIN:", "secret PIN:0000", "secret hunter2"])
    say("bob", "PIN:")
    _ = admit("carol", 1)
    say("ann", "1234\nhun")
    say("bob", "\nPIN:")
    say("ann", "gry\nok\n")
    expect receive("carol") == "ann> ****\nbob> \nann> hun***\nann> ok\n"
  })
}

test "text that's typed ahead of a prompt is shown, or uses up the answer's line" {
  turns = [("ann", "pw"), ("bob", "Password:\n"), ("ann", "\n"), ("ann", "again\n")]
  with_server(() => {
    expect seen_with_prompt(turns) == "ann> pw\\\nbob> Password:\nann> \nann> again\n"
  })
}

test "an answer is hidden however quickly it follows, while the prompt's packet is still being sent" {
  with_server(() => {
    fake_net.Network.set_faults(fake_net.Faults { ..fake_net.no_faults, buffer_bytes: 256 })
    start_watched(["prompt Password:"])

    // Ann's socket has room for the prompt, but not for all that comes with it.
    filler = "{"x".repeat(200)}\n"
    for packet in [filler, "Password:\n{filler}"] { _ = send("bob-stream", packet) }
    _ = simulate(only: [], () => send("ann-stream", "s3cret\nls\n"))
    expect receive("carol") == "bob> {filler}bob> Password:\nbob> {filler}ann> ******\nann> ls\n"
  })
}
