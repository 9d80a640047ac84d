// Observers who keep up, fall behind or stop reading. test/behind.stet has what takes real sockets.
import fake_net
import tasks
import server/scenarios { close, wait, write_bytes, write_bytes_until }
import ../main { with_server }
import ./helpers {
  Who, admit_on_socket, close_streams, expect_both_told, other_caller, read_up_to, receive,
  receive_all, say, send, send_last, set_topic, start_session, start_watched,
}

with scenarios

type Burst { pause_ms: Int, size_in_100k: Int }
  where 0 <= pause_ms <= 12 and 0 <= size_in_100k <= 15

type Bursts = List<Burst> where it.size <= 3

// Carol reads as fast as she's sent anything, on a network that takes no time.
fn expect_nothing_skipped(sender: Who, bursts: [Burst]) {
  fake_net.Network.set_faults(fake_net.Faults { ..fake_net.no_faults, buffer_bytes: 8 << 20 })
  start_watched()
  lines = bursts.map(burst => "{"x".repeat(burst.size_in_100k * 100_000)}\n")
  sent = lines.join("")
  due = lines.map(line => "{sender.name}> {line}").join("")
  (_, relayed, seen) = tasks.all(
    () => for index, burst in bursts {
      _ = tasks.sleep(Duration.from_ms(burst.pause_ms))
      _ = write_bytes_until("{sender.name}-stream", lines[index], 0s, _ => true)
    },
    () => receive_all("{other_caller(sender.name)}-stream", sent.size),
    () => receive_all("carol", due.size),
  )
  expect not seen.contains("skipped")
  expect relayed == sent and seen == due
}

test "an observer who keeps reading misses none of a burst that's larger than the backlog" {
  with_server(() => expect_nothing_skipped(:ann, [Burst { pause_ms: 0, size_in_100k: 15 }]))
}

test "an observer who keeps reading misses nothing, whatever the callers' pace" (
  sender: Who,
  bursts: Bursts,
) {
  with_server(() => expect_nothing_skipped(sender, bursts))
}

test "a stalled observer holds nobody up, and then learns exactly what it missed" {
  with_server(() => {
    start_watched()
    lines = List.filled_by(40, i => "{i.zero_pad(3)}{".".repeat(32_764)}\n")
    for line in lines { say("ann", line) }
    wait(5m)

    // Each skip has to bring the count to just where the text resumes.
    sent = lines.join("")
    var at = 0, skips = 0
    for line in write_bytes("carol", "", 1m).bytes().utf8_lossy().lines() {
      if line.words().list() is ["skipped", "ann", size, "from", offset] {
        expect offset.to_int() == at
        at += size.to_int() else panic("a notice has no size")
        skips += 1
      } else {
        text = "{line.trim_prefix("ann> ")}\n".trim_suffix("\\\n")
        expect sent.bytes[at..].starts_with(text)
        at += text.size
      }
    }

    expect at == sent.size and skips == 1
  })
}

test "an observer who is removed while behind gets nothing more than it had been sent" {
  with_server(() => {
    start_watched()
    for _ in 0..5 { say("ann", "x".repeat(30_000)) }
    say("ann", "unsent")
    _ = send("bob", "remove 1\n")
    say("ann", "later")
    expect send_last("carol", "").replace("x", "") == "ann> \\\nremoved\n"
  })
}

const long_line: Text = "{"x".repeat(99)}\n"

// Ann sends long lines, and Bob reads them. Returns an observer's copy.
fn say_lines(count: Int) -> Text {
  for sent in 0..count by 100 { say("ann", long_line.repeat(min(count - sent, 100))) }
  "ann> {long_line}".repeat(count)
}

fn expect_still_watching() {
  expect send("ann", "who\n") == "watchers 1 carol\n" and receive("bob") == ""
}

// How many connections the relay has open.
fn open_connections() -> Int { fake_net.Network.open(1) }

test "an observer who reads at a person's pace stays, and gets everything" {
  with_server(() => {
    // If a packet were split, the topic could break a line.
    fake_net.Network.set_faults(fake_net.no_faults)
    start_session()
    carol = admit_on_socket()
    lines = say_lines(6000)
    set_topic("ann", "Last")
    var seen = ""
    for _ in 0..900 {
      seen.add(read_up_to(carol, 30))
      wait(1s)
    }

    expect_still_watching()
    seen.add(read_up_to(carol, 1 << 20))
    expect seen.size == 630_015 and seen.replace("topic ann Last\n", "") == lines
  })
}

type Pause { minutes: Int, sends: Bool, reads_kb: Int }
  where 0 <= minutes <= 30 and 0 <= reads_kb <= 100

type Pauses = List<Pause> where it.size <= 4

test "no pace or input costs an observer her place or any of her copy" (pauses: Pauses) {
  with_server(() => {
    start_session()
    carol = admit_on_socket()
    var due = "", seen = ""
    for pause in pauses {
      due.add(say_lines(1500))
      wait(1m * pause.minutes)
      if pause.sends { carol.add("\n".bytes) }
      seen.add(read_up_to(carol, pause.reads_kb << 10))
      expect_still_watching()
    }

    close_streams()
    expect seen + read_up_to(carol, 1 << 20) == "{due}ended\n"
  })
}

test "an observer who never reads stays until ten minutes after the end" {
  with_server(() => {
    start_watched()
    _ = say_lines(6000)
    set_topic("ann", "Last")
    wait(15m)
    expect_still_watching()
    close_streams()
    wait(590s)
    expect open_connections() == 1
    wait(20s)
    expect open_connections() == 0
  })
}

test "once her copy has ended, an observer is closed after ten minutes of taking nothing" {
  with_server(() => {
    start_session()
    carol = admit_on_socket()
    _ = say_lines(each(1, 3000))
    wait(each(0m, 9m, 1h))
    match each("removal", "hang-up", "streams close") {
      "removal" => _ = send("ann", "remove 1\n")
      "hang-up" => close("bob")
      else => close_streams()
    }

    wait(10s)
    before = open_connections()

    // What she sends doesn't put it off.
    for _ in 0..9 {
      wait(1m)
      carol.add("\n".bytes)
    }

    wait(40s)
    expect open_connections() == before
    wait(20s)
    expect open_connections() == before - 1
  })
}

test "an observer who keeps taking some of her copy gets it all, long after the end" {
  with_server(() => {
    start_session()
    carol = admit_on_socket()
    lines = say_lines(3000)
    close_streams()
    var seen = ""
    for _ in 0..5 {
      wait(9m)
      seen.add(read_up_to(carol, 64 << 10))
    }

    expect seen == "{lines}ended\n"
  })
}

test "a stalled observer who closes her sending side is gone within ten minutes" {
  with_server(() => {
    start_session()
    carol = admit_on_socket()
    _ = say_lines(3000)
    Net.shutdown(carol)
    wait(610s)
    expect_both_told("left 1 carol\n")
    say("ann", "still here")
  })
}
