# Reviews

## 2027-01-07, at 95f4d02

Everything here was seen in the built relay, on Linux loopback with default socket buffers.

### Bugs

**1. A caller who pauses its reading loses the end of the traffic, once both streams have closed their sending sides.**

- Input: start a session. Bob half-closes his stream and doesn't read. Ann sends 250,000 bytes (10,000 every 12 ms), half-closes, and keeps her socket open. Bob reads 8 minutes later.
- Right answer: all 250,000 bytes and a clean close. By rule 5 the callers' bytes arrive, and no limit is given for a stream's pause. The same steps over plain TCP deliver everything. So does the relay after a pause of 7 minutes, if the streams are still open.
- What it did: Bob got 129,216 bytes and a reset. Ann had been told `ended` at once, and saw no error. After a pause of 3 minutes, all of it arrived.

**2. An observer who is behind when the session ends can lose the rest of its copy, and the latest topic.**

- Input: Carol is watching, and isn't reading. Ann sends 200,000 bytes in lines of 100 (10,000 every 12 ms) and says `topic Last`, and both streams close. Then either (a) Carol sends one LF 4 seconds later, as by pressing Enter in netcat, and reads, or (b) she sends nothing, and reads 8 minutes later.
- Right answer: all 210,021 bytes of her copy, ending with `topic ann Last` and `ended`. NOTES.md says that what an observer sends is ignored, and that it may leave its text unread for ten minutes. She's also owed the latest topic, and a notice of anything skipped (rules 6 and 12).
- What it did: both times she got 129,072 bytes, cut off in a line, and a reset, with no `skipped`, topic or `ended`. Case (a) also happens to an observer who never stops reading: with 300,000 bytes read at 50 KB/s, she got 240,688 of 315,021. Without the LF or the long pause, all of it arrived.

### For the owner to decide

README.md or NOTES.md names each of these gaps but the last. Each could hurt a user.

- **A `show` uncovers text that was sent while hiding.** Ann says `hide`, sends `s3cret\n` and says `show`. If Bob's stream wasn't attached yet, or he had 600 KB still to read, Carol reads `s3cret`.
- **A prompt misses an answer that's typed early, or that follows a stray Enter.** With `prompt Password:`, Ann's `s3c` before the prompt is shown. So is all of `s3cret` in `\rs3cret\r` after it.
- **A stray or nested marker shows private text.** With `markers ' '`, `it's 'pw' ok` shows `pw`. With `markers [[ ]]`, `[[a [[b]] c]]` shows ` c]]`.
- **A corrected typo shows a secret.** With `secret hunter2`, Carol reads `huntr\x7fer2`. Only NOTES.md warns of this.
- **A topic can show a password.** A watching guest reads `topic Try hunter2` if `secret hunter2` is declared afterward. `topic Password: s3cret` is shown despite the prompt and `hide`, even to a guest who is allowed later.
- **A caller who sees an observer's screen can guess the other's secrets.** With `secret hunter2`, `g` appears at once and `h` doesn't, even as a `*` while hiding. `topic letmein hunter2 qwerty` tries several whole guesses, and stars the right one.
- **A guest reads text that was sent before the consent,** if it was still waiting for the other stream.
- **One stranger can fill a port or slow other sessions.** With 96 MB and one session under way, 12 quiet `open`s got the next caller `error full`. A session with the worst rules took another's round trip from 63 µs to 6.6 ms.
- **TCP urgent data is dropped,** though README.md says that the callers' bytes pass unchanged. Of `ab`, an urgent `\xf2` and `cd`, the stream carries `abcd`. Telnet and rlogin use urgent bytes for interrupts.

### Tried, with nothing wrong

- 3,000 random sessions against a separate model, with overlapping secrets, both kinds of markers, prompts, switches, topics, latecomers, escapes and small packets.
- 474 MB past stalled observers, whose skip counts added up exactly. 100,000 topics, and 3,000 in one write. Memory stayed flat.
- Resets and half-closes before the start, during the traffic and behind a stalled reader. A half-typed command and a stalled stream, each left for 7 minutes.
- Four clients racing for one ticket, a stranger hammering the observers' port, a full relay, a port in use, one core and SIGTERM.

## 2027-01-07, second review, at 57ad1f4

The code is the same as at the first review, so its two bugs stand. This one looked elsewhere, again in the built relay on Linux loopback.

### Bug

**A caller's last words are lost if it closes its stream while the other caller is sending.** It takes no pause and no slow reader, unlike bug 1 above.

- Input (a): both callers are ready, and Carol is watching. Ann attaches her stream, sends `hello\n` and closes it normally. Bob then attaches, with 5,000 bytes of traffic in the same write as his `stream` line, and reads.
- Input (b): in a live session, Ann uploads without a pause, in writes of 16,000 bytes. Bob reads 100,000 bytes, sends `disk full\n` and closes at once. Ann reads once her write has failed.
- Input (c): as (b), but Ann sends one byte a millisecond. Bob reads five, waits 2 ms, sends `bye\n` and closes.
- Right answer: the other caller reads the message, even if a reset follows it. By rule 5 the callers' bytes arrive, and NOTES.md says that what's sent before the other's stream is attached "is kept, and relayed at the start". The message was sent before the close, and over plain TCP it arrived in every run: 50 like (a), with 16,000 bytes, and 500 each of (b) and (c).
- What it did: in (a), Bob got no bytes and a reset in 30 runs of 30, and Carol's copy had no `hello` in 50 of 50 with 16,000 bytes. With 4,000 bytes, Bob always got it. Ann never got the message in 168 of 500 runs of (b), and in 46 of 500 of (c). In (b), Bob was told only `ended`. An observer missed `disk full` in 497 of the 500, even where Ann had read it, and got `ended` with no `skipped`. If Bob waited 1 ms before closing, nothing was lost in 100 runs.

### For the owner to decide

- **An observer who reads at a person's pace is dropped as if she had stalled.** Ann sends 600,000 bytes and says `topic Last`, and the session stays open. Carol reads 30 bytes every second, as she might through a pager. After 601 seconds the callers are told `left`. She gets 129,072 bytes and a reset, with no topic or `skipped`. At 100 bytes a second she's reset too, and at 240 she gets everything. Rule 12 promises her the topic, and NOTES.md closes only an observer that takes nothing for ten minutes. But TCP shows a sender no progress at that pace, so one of the two rules has to give.

### Tried, with nothing wrong

- Traffic that looks like HTTP, TLS, STUN or the relay's own lines, in the same write as the `stream` line and after it. Secrets, markers and prompts with UTF-8, NUL and CR in them, callers named `topic` and `skipped`, and odd numbers and tokens.
- 900 resets racing the other caller's writes, some beside a busy session. None looked like a clean close.
- Early traffic left for 16 minutes after its sender had closed, and a reader who paused that long after one stream had closed. A stalled stream and a half-closed one, each left for 25 minutes.
- 20,000 sessions closed and reset in random order, with flat memory and no descriptor left open. 1,952 observers in 61 sessions, and a flood from an observer. The first didn't slow a round trip, and the second didn't disturb the session.
- Both ports flooded with only 256 descriptors, one of them from 200 addresses, beside a live session.
- A restart while busy, after SIGTERM, SIGINT, SIGHUP and SIGKILL, with an old token refused. Two relays started at once on the same ports, a second on swapped ports, and IPv6 and odd spellings of an address.
