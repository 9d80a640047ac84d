// Secrets and markers in an observer's copy.
import server/scenarios { close, write_bytes }
import ../main { with_server }
import ./helpers {
  admit, close_streams, declare, free_names, pair, receive, say, send, send_last, start_streams,
  start_watched,
}

with scenarios

test "an observer gets a merged, labeled copy, masked by both callers' rules" {
  with_server(() => {
    start_watched(["secret hunter2"], ["markers [[ ]]"])
    say("ann", "login hun")
    expect receive("carol") == "ann> login "
    say("ann", "ter2 [[pin]]\n")
    say("bob", "hunter2? [[no]]\n")
    say("ann", "hunt")
    expect receive("carol") == "******* [[*****\nbob> *******? [[****\n"

    close("ann-stream")
    expect receive("carol") == "ann> ****"
    close("bob-stream")
    expect send_last("carol", "") == "\\\nended\n"
  })
}

test "all that either caller declares is masked both ways, even after the other is ready" {
  with_server(() => {
    pair()
    (early, late) = each(("ann", "bob"), ("bob", "ann"))
    expect send(early, "secret one two\r\nmarkers-hex 50494e3a 0a\n") == "ok\nok\n"
    expect send("{early}-stream", "{send(early, "ready\n")}three\n") == ""
    _ = admit("carol", 1)
    declare(late, ["secret three", "secret-hex 00ff00", "secret-hex 0d0a", "markers < >"])
    expect send("{late}-stream", send(late, "ready\n")) == "three\n"
    expect receive("carol") == "{early}> *****\n"
    for name in ["ann", "bob"] {
      _ = write_bytes(
        "{name}-stream",
        concat(["one two,three,", [0, 255, 0], "<4>PIN:5\n\r\n\n"]),
        1s,
      )
      expect receive("carol") == "{name}> *******,*****,***<**PIN:****\n"
    }
  })
}

fn check_masking(declaration: Str, sent: Str, seen: Str) {
  with_server(() => {
    start_watched([declaration])
    say("ann", "{sent}\n")
    expect receive("carol") == "{seen}\n"
  })
}

test "a secret that's mistyped and corrected is shown" {
  check_masking("secret hunter2", "huntr\u{7f}er2 hunter2", `ann> huntr\x7fer2 *******`)
}

test "a closing marker that overlaps an opening one doesn't end private text" {
  (declaration, sent, seen) = each(
    ("markers /* */", "/*a*/*2 /*/pw*/ ok", "ann> /*{"*".repeat(13)} ok"),
    ("markers /# #/", "/#a/#/ b#/ ok", "ann> /#******** ok"),
  )
  check_masking(declaration, sent, seen)
}

test "a closing marker ends private text even if it's nested, or holds or begins an opening one" {
  (declaration, sent, seen) = each(
    ("markers [[ ]]", "[[a [[b]] c]]", "ann> [[******* c]]"),
    (`markers " "`, `"a" b "c" d`, `ann> "** b "** d`),
    ("markers KEY ENDKEY", "KEY a ENDKEY ok", "ann> KEY********* ok"),
    ("markers KEY KEYEND", "KEY a KEYEND ok", "ann> KEY********* ok"),
    ("markers-hex 0a4b3d 0a", "x\nK=a\nK=b\nok", "ann> x\nann> K=**K=**ok"),
  )
  check_masking(declaration, sent, seen)
}

// The quote that would close the first `pw="` is part of the second.
const grep_output = "grep pw=\" app.conf\npw=\"hunter2\"\nok\n"
const masked_grep_output: Text = "bob> grep pw=\"{"*".repeat(22)}\nbob> ok\n"

test "a stray opening marker doesn't uncover the next password" {
  with_server(() => {
    start_watched([`markers pw=" "`])
    say("bob", grep_output)
    expect receive("carol") == masked_grep_output
  })
}

test "a password after a stray marker is hidden a byte at a time, and from a latecomer" {
  with_server(() => {
    start_watched([`markers pw=" "`])
    for at in 0..grep_output.size {
      if at == 23 { expect admit("dave", 2) == "watching ann 0 bob 23\n" }
      say("bob", grep_output[at..at + 1])
    }

    expect receive("carol") == masked_grep_output
    expect receive("dave") == "bob> ********\nbob> ok\n"
  })
}

type Letter = a | b | open | close
type Packet { is_from_ann: Bool, letters: List<Letter> } where 1 <= letters.size <= 4
type Packets = List<Packet> where it.size <= 8

// What a new session's observer reads, if each packet is sent whole or else a byte at a time.
fn observed(packets: [Packet], is_split: Bool) -> Text {
  start_watched(["secret aba", "secret bab", "markers ( a)"])
  for packet in packets {
    pieces = packet.letters.map(letter => ["a", "b", "(", ")"][Int(letter)])
    name = if packet.is_from_ann { "ann" } else { "bob" }
    if is_split {
      for piece in pieces { say(name, piece) }
    } else {
      say(name, pieces.join(""))
    }
  }

  close_streams(pause: 1s)
  seen = send_last("carol", "")
  free_names()
  seen
}

test "the whole transcript is the same however packets are split" (packets: Packets) {
  with_server(() => {
    expect observed(packets, is_split: true) == observed(packets, is_split: false)
  })
}

// All that Bob and Carol are sent, apart from tokens and Bob's stream, if Bob guesses that Ann's
// secret is "hunter2".
fn learned(secret: Str, pin: Str) -> List<Text> {
  pair()
  declare("ann", ["secret {secret}", "markers [[ ]]"])
  guesses = send("bob", "invite hunter2\nsecret hunter2\nmarkers hunter2 hunter2\nwho\n")
  var replies =
    guesses.lines().filter(line => not line.starts_with("watch ")).map(line => copy line)
  _ = receive("ann")
  start_streams()
  replies.push(admit("carol", 2))
  replies.push(send("bob", "secret hunter2\nhunter2\nwho\n"))
  say("ann", "pin [[{pin}]]\n")
  say("ann", "try {secret.first_bytes(3)}")
  replies.push(receive("carol"))
  close_streams()
  for name in ["bob", "carol"] { replies.push(send_last(name, "")) }
  free_names()
  replies
}

test "nothing that the other caller or an observer is told depends on a secret" {
  with_server(() => {
    expect learned("hunter2", "1234") == learned("opensez", "\n]\\\r")
  })
}
