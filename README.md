# Announced Session Observers

This is a TCP relay that lets colleagues watch a live session without seeing its passwords, as trainees might watch an engineer troubleshoot a remote machine. It pairs two *callers* and passes their bytes to each other unchanged, apart from TCP urgent bytes. The callers can invite *guests*. Once both callers have allowed a guest, it's an *observer*, and reads a merged, labeled copy of the traffic in which secrets are masked. The callers never wait for an observer.

The rules for masking, consent and announcing observers are proved, and the networking around them is only tested (see [What's proved](#whats-proved)). Read [Before you trust it](#before-you-trust-it) before you send a real password through it.

## Running it

Build the relay with `stet build`, which writes tmp/main. Give it one address for callers and another for observers:

    tmp/main --callers 127.0.0.1:7000 --observers 127.0.0.1:7001

The two port numbers have to differ, unless the hosts are two distinct IP addresses. Nothing is saved. There are no accounts, so a name is only what someone typed, and nothing is encrypted. Use a trusted network or a tunnel.

Any plain TCP client, such as netcat, will do for every role. Each caller makes two connections to the callers' port. Its *control* connection carries commands and notices, and its *stream* carries only the traffic. A guest makes one connection to the observers' port.

## An example

In this session Ann and Bob are the callers, and Carol watches. After `stet build`, run it with bash from the top of the project. It starts a relay of its own, and needs no other client.

```bash
tmp/main --callers 127.0.0.1:7000 --observers 127.0.0.1:7001 >/dev/null &
relay=$!
until (: </dev/tcp/127.0.0.1/7000 </dev/tcp/127.0.0.1/7001) 2>/dev/null; do sleep 0.1; done

# Prints the next line on a connection that begins with the given text.
next() { while read -r line; do [[ $line == "$2"* ]] && echo "$line" && break; done <&"$1"; }

# Ann opens a session, and Bob joins it with the code that she's given.
exec {ann}<>/dev/tcp/127.0.0.1/7000 {bob}<>/dev/tcp/127.0.0.1/7000
echo "open ann" >&$ann
code=$(next $ann "code ")
echo "join ${code#code } bob" >&$bob

# Each declares what to mask, and says `ready` to get the first line for a stream.
printf 'secret hunter2\nready\n' >&$ann
printf 'markers [[ ]]\nready\n' >&$bob
exec {ann_stream}<>/dev/tcp/127.0.0.1/7000 {bob_stream}<>/dev/tcp/127.0.0.1/7000
next $ann "stream " >&$ann_stream
next $bob "stream " >&$bob_stream

# Ann invites Carol, who connects with the line that Ann is given. Both callers allow her.
echo "invite carol" >&$ann
exec {carol}<>/dev/tcp/127.0.0.1/7001
next $ann "watch " >&$carol
next $ann "asking 1 carol" >/dev/null
echo "allow 1" >&$ann
echo "allow 1" >&$bob
next $ann "watching 1 carol" >/dev/null

# The callers talk, and then close their streams, which ends the session.
echo "try hunter2" >&$ann_stream
echo "Bob reads: $(next $bob_stream "")"
echo "my PIN is [[1234]]" >&$bob_stream
echo "Ann reads: $(next $ann_stream "")"
exec {ann_stream}>&- {bob_stream}>&-

echo "Carol reads:"
cat <&$carol
exec {ann}>&- {bob}>&- {carol}>&-
kill $relay
wait $relay
```

It prints this:

```text
Bob reads: try hunter2
Ann reads: my PIN is [[1234]]
Carol reads:
waiting
watching ann 0 bob 0
ann> try *******
bob> my PIN is [[******
ended
```

## Commands

A line ends with LF or CR LF. A name has 1 to 32 characters, each of which is one of `a-z 0-9 - _ .`.

A connection's first line says what it's for. `CODE`, `TOKEN` and `TICKET` stand for random tokens, each of which works once.

| First line | Port | Meaning |
|-|-|-|
| `open NAME` | Callers' | Open a session, with this as your control connection. It's answered `code CODE` |
| `join CODE NAME` | Callers' | Join that session in the same way. Each caller is told `paired` and the other's name |
| `stream TOKEN` | Callers' | Make this your stream. It isn't answered, and all that follows is traffic |
| `watch TICKET` | Observers' | Ask to watch. It's answered `waiting` |

A caller then gives these commands.

| On a control connection | Meaning |
|-|-|
| `secret TEXT` | Mask the rest of this line, taken literally, wherever it appears. It can't begin or end with whitespace |
| `markers OPEN CLOSE` | Mask what follows each `OPEN`, up to the end of the next `CLOSE` from the same sender (see [Markers](#markers)) |
| `prompt TEXT` | Mask the answer to this text, and the rest of its own line (see [Prompts](#prompts)). It's written as a secret is |
| `secret-hex HEX`, `markers-hex HEX HEX`, `prompt-hex HEX` | Declare the same things for any bytes. `markers-hex 50494e3a 0a` masks from `PIN:` to the end of the line |
| `ready` | Finish declaring, and get the first line for your stream. A later declaration is refused |
| `invite NAME` | Get the first line for a guest. Both callers have to have joined |
| `allow N` | Consent to guest N, once it has connected |
| `remove N` | Withdraw an invitation, refuse a guest or stop an observer. Either caller can, alone |
| `who` | Get `watchers`, followed by each one's number and name |
| `hide`, `show` | Turn your switch on or off. Everything is masked while either caller's is on (see [The switch](#the-switch)) |
| `topic TEXT` | Tell observers what they're looking at, in place of any earlier topic (see [The topic](#the-topic)) |

Both callers' declarations apply to both directions. Each caller may declare 32 secrets, 8 pairs of markers and 8 prompts, and each text has 1 to 2,048 bytes. A declaration is answered `ok`. A session has up to 32 guests at a time. A refusal is written `error CODE: message`.

Both callers are sent `paired NAME`, `started` once both streams are attached, `gone NAME` if the other's control connection closes, and `ended`. For each guest they get `invited N NAME by CALLER`, `asking N NAME from ADDRESS`, `allowed N NAME by CALLER`, `watching N NAME`, and `removed N NAME by CALLER` or `left N NAME`.

## What an observer reads

| Line | Meaning |
|-|-|
| `waiting` | The callers have been asked |
| `watching ann 120 bob 45` | The copy starts at these offsets, which count each caller's bytes from 0 |
| `ann> TEXT` | This is Ann's traffic, with one `*` for each hidden byte. Printable ASCII and tabs are shown as they are, and the rest as `\\`, `\r` or `\xNN`. A lone `\` at the end marks a line break that Ann didn't send |
| `topic ann TEXT` | Ann set this topic. Nothing in it is escaped |
| `skipped ann 5000 from 178` | The observer fell behind, and missed these 5,000 bytes of Ann's. The relay keeps about the last 1 MiB |
| `removed`, `ended` | This is the last line |

## Markers

Every appearance of `OPEN` in a sender's text counts, even one that's inside private text or overlaps another marker. Each hides what follows it, up to the end of the first `CLOSE` from that sender that lies wholly after it, or to the end of the stream if there's none. A byte is masked if any appearance hides it. So an opening marker is shown, unless something else hides it, and the one that closes it is masked. Markers don't span directions. To hide one caller's answer to the other, declare a prompt.

There's one exception. A pair whose `CLOSE` contains its `OPEN`, such as `"` and `"`, or `KEY` and `ENDKEY`, could never close under that rule. Its markers take turns: an `OPEN` that ends in the pair's private text, which includes the `CLOSE`, doesn't count. **With such a pair, a stray marker can leave later private text showing.** With `markers ' '`, the text `it's 'pw' ok` is shown as `it'***pw'***`.

## Prompts

Ann says `prompt Password:` before `ready`, and then logs in to Bob's machine. `\r` is CR and `\n` is LF.

| Stream | Sends | Carol sees |
|-|-|-|
| Bob's | `Password: ` | `bob> Password:*\` |
| Ann's | `s3cret\r` | `ann> ******\r\` |
| Bob's | `\r\nok\n` | `bob> \r` and `bob> ok` |
| Ann's | `ls\n` | `ann> ls` |

Every appearance of a prompt in either caller's text counts, even one that's split, masked or overlapping, or that nobody is watching. From the moment its last byte is relayed, it hides two things:

- The answer: what's relayed from the other caller, up to that caller's next line end.
- The rest of the sender's own line, since it may echo the answer.

Each ends on its own, or with its stream. A line end is a CR, or an LF that doesn't come straight after a CR in that caller's text. A prompt never masks a CR, an LF or its own bytes, though something else may. Prompts don't queue up: one line end finishes all that are open in that direction. Callers get no notice of a prompt.

## The switch

`hide` masks every byte that's relayed from then on, in both directions, line ends included, until the same caller says `show`. Each caller has its own switch, and text is hidden while either is on. Both commands work before and after `ready`.

After each change, both callers get one notice: `hiding ann`, `hiding bob`, `hiding ann bob` (the opener first) or `showing`. That's also the command's answer, and the change is in force before it's sent. So wait for it before you type a password.

A refusal changes nothing, and doesn't end the session. It's the first of these that applies: `not_paired` or `caller_gone`; `already_hiding` or `not_hiding`, by your own switch; and for `show` alone, `unread_notices`, while either caller has 256 notices that the relay couldn't send yet.

For switches and prompts alike, what counts is when a byte was relayed, not when an observer gets it. Secrets, markers and prompts are still followed through hidden text, and guests can be invited, allowed and removed as usual.

## The topic

Either caller can say `topic TEXT`, before or after `ready`. `TEXT` is the rest of the line: 1 to 200 printable ASCII characters, with no space at either end. Anything else is a bad line, which before `ready` ends the session.

Both callers get `topic NAME TEXT` as it was typed, where `NAME` is the caller who set it. That's also the command's answer, even if the topic is the same as before. It's refused with `not_paired`, `caller_gone`, `session_over` or `unread_notices` where `invite` would be, which changes nothing and doesn't end the session.

Observers read the same line. A new one gets the current topic straight after `watching`, and one who is watching gets each new topic at once, even while a caller is hiding. One who is behind may get it ahead of older traffic, and may miss one that has been replaced, with no notice of that. It gets the latest before `ended`.

Observers never see a declared secret or marked private text, so those are masked in their copy of a topic. With `secret hunter2`, Ann's `topic Try hunter2` reaches Carol as `topic ann Try *******`. Each topic is masked as a whole text by itself. It never reaches a stream, takes up no offsets, and has no effect on what's masked in the traffic.

## How a session ends

A session ends when both streams have closed, or one breaks. Whatever has reached the relay from a stream is passed on, even if the stream then closes or breaks. Observers get it too, masked as usual, before `ended`, unless a caller's control connection has closed by then, which stops the watching.

- **Once both streams have closed their sending sides,** each caller gets everything and a clean close, however long it pauses. `ended` doesn't wait for that, so long as what's left fits in the sockets.
- **When a stream breaks,** the other caller gets what's left of it, and then a reset. If that caller takes none of it for **ten seconds**, it's reset without it. The same limit holds if its stream has yet to be attached, and then nobody gets the text.
- **An observer** is never closed for reading slowly, or not at all, while the session lasts, though either caller can remove it. Once it's removed or its copy has ended, it gets all that it's owed, its last line and a clean close, whatever it sends. But it's closed after **ten further minutes** in which its connection takes nothing.

**Very slow reading can look like none,** under both limits. A client's system may take nothing more until the client has read 100 KB or so.

## Before you trust it

- **TCP urgent bytes are dropped.** Of `ab`, an urgent `\xf2` and `cd`, the other caller gets `abcd`. Telnet and rlogin send interrupts that way.
- **A secret that's mistyped and corrected is shown.** Only its exact bytes are masked, so an encoded copy is shown too. With `secret hunter2`, an observer reads `huntr\x7fer2`, backspace and all.
- **Nested markers end at the first closing one.** With `markers [[ ]]`, the text `[[a [[b]] c]]` shows ` c]]`.
- **Text that's typed ahead of a prompt can be shown, or can use up the answer's line.** A prompt hides only what's relayed after it, and only up to the next line end. Wait until you see it before you type.
- **A `show` can overtake traffic.** It travels on another connection, so text that's still on its way is then shown. Say it only once the other side has answered.
- **A topic is masked only by the secrets and markers that have been declared so far.** Prompts and `hide` don't mask it, and a new observer reads it even if it was set before the consent.
- **A caller who can see an observer's screen can guess a secret a byte at a time.** The observer's text pauses wherever a secret might begin, which gives away each right guess.
- **A new observer sees text that was still queued.** Consent covers all that's relayed after it, whenever it was sent. That includes what you sent before the start, or while the other caller wasn't reading.
- **One client can fill a port or slow other sessions.** Quiet connections stay open, and one thread masks for every session.

## What's proved

These rules hold for every input, unless a connection's code crashes or never finishes. They trust Stet's libraries, and say nothing of timing.

They cover what the relay decides. The steps before and after a decision are only tested: reading a command, checking a token, finding the right session, guest and socket, noticing that a connection has closed, waking one that's waiting, and writing each line. No proof says that what's sent arrives.

- **Declarations.** Before `ready`, a declaration within the limits is always accepted, and only an accepted one is answered `ok`. It's then kept, and a caller's declarations can't change after `ready`. Both directions are checked for exactly what the two callers declared.
- **Masking.** However the traffic is split into packets, the observers' copy has a `*` for each byte that a secret, a marker, a prompt or a switch hides, even where secrets overlap. Every other byte is left as it is. Text is held back only from the first byte that might begin a secret, and what's still held at the end is never shown.
- **Markers.** Unless a pair's closing marker contains its opening one, every byte between any opening marker and the end of the next closing one is masked, whatever came before it. Every pair hides at least what it would if its markers took turns.
- **Prompts.** A prompt is recorded before it's passed on to the other caller. Given the prompts recorded so far, each packet is masked exactly as [Prompts](#prompts) says, and nothing that comes later changes that. That the other direction finds the record is only tested.
- **The switch.** A packet is wholly masked if either switch is on when it's relayed. Only a caller's own `hide` and `show` move its switch, and each change gives both callers one notice of who is hiding. While the session lasts and both callers are there, a caller can always turn its switch on, and can turn it off unless either has 256 notices waiting. A refusal changes nothing.
- **Setting a topic.** A topic is accepted exactly when the session isn't over, both callers are there and neither has 256 notices waiting. Both get one notice of it, in order, with its text and who set it. It stays until the next, and a refusal changes nothing.
- **Reading a topic.** Only a guest who is watching is given a topic. Whenever the relay looks for more to send it, the guest is given the latest topic unless it has had that one, so that comes before `ended`. The masked copy of a topic hides exactly what the secrets and markers declared so far hide. That the observer's line has this copy, and not the text as typed, is only tested.
- **Consent.** A guest is watching exactly when each caller has said `allow` with its number, and no other guest is given any traffic. Its copy starts just past all that was relayed before the second consent.
- **Stopping.** After either caller's `remove`, a guest is given nothing new, though text that's already on its way isn't called back. Once a caller hangs up or the session ends, no more traffic is added to the observers' copy.
- **Announcements.** The notices for each connected caller say exactly which guests are watching, by number, and none is lost or reordered while it waits to be sent. `who` lists exactly those guests, with their names. The names and addresses in other notices about guests are only tested.
- **Skipping.** From an observer's start, each caller's bytes are either given to it or reported as skipped, once each and in order. A byte is skipped only if the relay no longer has it. The relay keeps as many of the latest packets as fit in 1 MiB, counting 64 bytes more for each. Whenever the relay looks for more to send an observer, it gets further, until the observer has had it all.
- **Guessing.** What a session tells a caller doesn't depend on the text that was declared, so its answers give no secret away. That covers the actions listed in src/proofs/session.stet, which today are all of them. An observer's screen can give one away, by what's masked and by its pauses (see [Before you trust it](#before-you-trust-it)).
- **Size.** An observer's copy is sent at most 64 KiB at a time, whatever the labels and escapes add.
- **Traffic.** Each packet that's read from a caller's stream is written to the other's once, unchanged, before the next is read. The write can fail, if that stream has broken.
- **Closing.** A stream that isn't reset is kept open until the system says that nothing is left to deliver on it, however long that takes, unless its socket breaks or the relay shuts down. Which streams are reset is only tested.

## What's checked at run time

A failure of one of these would be a bug, and would end just that connection.

- An observer's position isn't before its start. Given that, it's proved that it gets nothing from before the second consent.
- Both callers are ready before masking starts.
- The observers' copy isn't given more text than was relayed.

## What's only tested

Tests check each of the following, and no proof does. `stet test --scripts` runs them, and `stet prove --thorough` checks the proofs.

- That sessions are kept apart, that tokens work once, and that a connection's end is noticed. The whole relay is compared with a plain model of its guests and topics, beside a second session.
- That a prompt which one stream has counted reaches the other stream, even if the answer comes at once. The whole relay is compared with a plain model of prompts and switches, with packets whole and split.
- Which refusal `invite`, `hide`, `show` or `topic` gets.
- That a topic leaves the streams, the offsets and the masking of traffic alone. test/largest.stet sets 2,000 of the longest between lines of traffic, with the most rules and 32 observers.
- That the two directions are merged in the order they were released, and that waiting connections are woken.
- Parsing commands and passing each to the session, writing notices, and labeling, escaping and cutting the transcript into parts.
- That an observer who keeps up misses none of a burst, that a slow one stays while the session lasts, and the limit of ten minutes after that.
- That the relay refuses to start with one port for callers and observers, and that a shutdown resets the streams.
- That the example above prints what it says (test/readme.sh).
- The limits on a line's length and on unread output, and that quiet connections stay open.
- That the callers' bytes arrive, and that stalled observers don't hold them up. test/largest.stet sends 66 MB with the most rules and 32 observers, half of them stalled.
- That what has reached the relay is passed on however a stream ends, and the limit of ten seconds. test/endings.stet tries closes and resets on real sockets, early and late, while the other caller sends or pauses.
- That an observer or a control connection that's behind at the end gets the rest, whatever it sends (test/behind.stet).
- That a full relay refuses newcomers on both ports, and disturbs no session or stalled observer. test/full.stet fills one that has 96 MB with stalled observers and the largest sessions. The ports fill before memory does, so no test reaches the refusal of `open` for lack of memory, though it's proved that `open` checks for that first.

slow/pauses.stet waits in real time for as long as it takes a system to give up on a socket, so `stet test` doesn't run it. It takes 27 minutes. After `stet build`, run `PROGRAM=tmp/main PORT=7100 stet run slow/pauses.stet`.

## Speed

Speed was measured by hand, on loopback with four cores and three rules. With no observers and with 32, the median round trip was about 50 µs and the callers moved 400 to 650 MB/s of text. The 99th percentile rose by up to 50 µs with 32. One observer missed nothing at that speed, but 32 missed most of it, since all observers share one thread. Callers share another, so give the relay at least two cores. The worst rules and data that were tried ran at about 1.4 MB/s. Prompts and switches cost nothing measurable in a session that has no prompt. A prompt costs about what a secret does, and text with one on every line ran about 30% slower again.
