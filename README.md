# Announced Session Observers

A TCP relay that pairs two callers and lets invited colleagues watch. The callers' bytes pass unchanged. Observers whom both callers allow get a merged, labeled copy, with secrets masked.

    stet build
    tmp/main --callers 127.0.0.1:7000 --observers 127.0.0.1:7001

Nothing is saved, and nothing is encrypted, so use a trusted network or a tunnel. Any plain TCP client, such as netcat, will do for every role.

## A session

Each caller has two connections to the callers' port: a *control* connection for commands and notices, and a *stream* that carries only the traffic. `CODE`, `ANN`, `BOB` and `TICKET` stand for random tokens, each of which works once.

| Connection | Sends | Is answered |
|-|-|-|
| Ann's control | `open ann` | `code CODE` |
| Bob's control | `join CODE bob` | `paired ann` |
| Ann's control | `secret hunter2` | `ok` |
| Bob's control | `markers [[ ]]` | `ok` |
| Ann's control | `ready` | `stream ANN` |
| Bob's control | `ready` | `stream BOB` |
| Ann's stream | `stream ANN` | |
| Bob's stream | `stream BOB` | |
| Ann's control | `invite carol` | `watch TICKET` |
| Carol, on the observers' port | `watch TICKET` | `waiting` |
| Ann's control | `allow 1` | `allowed 1 carol by ann` |
| Bob's control | `allow 1` | `watching 1 carol` |
| Ann's stream | `try hunter2` | |
| Bob's stream | `my PIN is [[1234]]` | |

Carol then sees:

    watching ann 0 bob 0
    ann> try *******
    bob> my PIN is [[******

The session ends when both streams have closed, or one breaks.

## Commands

A line ends with LF or CR LF. A name is 1 to 32 of `a-z 0-9 - _ .`.

| On a control connection | Meaning |
|-|-|
| `secret TEXT` | Mask the rest of this line, taken literally, wherever it appears. It can't begin or end with whitespace |
| `markers OPEN CLOSE` | Mask what follows `OPEN`, up to the end of the next `CLOSE` from the same sender |
| `secret-hex HEX`, `markers-hex HEX HEX` | The same for any bytes. `markers-hex 50494e3a 0a` masks from `PIN:` to the end of the line |
| `ready` | Finish declaring, and get the first line for your stream |
| `invite NAME` | Get the first line for a guest. Both callers have to have joined |
| `allow N` | Consent to guest N, once it has connected |
| `remove N` | Withdraw an invitation, refuse a guest or stop an observer. Either caller can, alone |
| `who` | Get `watchers`, followed by each one's number and name |

Both callers' declarations apply to both directions. Each caller may declare 32 secrets and 8 pairs of markers, each text being 1 to 2,048 bytes. A session has up to 32 guests at a time. A refusal is `error CODE: message`.

Both callers are sent `paired NAME`, `started`, `gone NAME` (the other's control connection has closed) and `ended`. For each guest they get `invited N NAME by CALLER`, `asking N NAME from ADDRESS`, `allowed N NAME by CALLER`, `watching N NAME`, and `removed N NAME by CALLER` or `left N NAME`.

## What an observer reads

| Line | Meaning |
|-|-|
| `waiting` | The callers have been asked |
| `watching ann 120 bob 45` | The copy starts at these offsets, which count each caller's bytes from 0 |
| `ann> TEXT` | Traffic, with one `*` for each hidden byte. Printable ASCII and tabs are shown as they are, and the rest as `\\`, `\r` or `\xNN`. A lone `\` at the end marks a line break that Ann didn't send |
| `skipped ann 5000 from 178` | The observer fell behind, and missed these 5,000 bytes of Ann's. The relay keeps about the last 1 MiB |
| `removed`, `ended` | The last line |

## What's proved

These hold for every input, in calls that return.

- **Masking.** However a stream is split, the masker's output is the stream with exactly its secrets and private text masked, overlapping secrets included. It holds back only from the first byte that might begin a secret, and nothing that arrives later could change what it has released.
- **Consent.** A guest counts as watching exactly when both callers have allowed that guest, and the function that serves observers gives no text to any other guest.
- **Announcements.** A guest starts watching only with a notice queued for both callers, and stops only with one for each caller who is still connected.
- **Counting.** What's read for an observer covers each caller's bytes from its position on, in order, with each byte either shown or reported as skipped, once.

## What's only tested

- That the declared rules reach the masker, that only its output reaches the backlog, and that the backlog keeps the right text at each offset and skips only when it's full.
- That an observer starts from the moment of consent, that a command acts for the caller who sent it, and that tokens work once.
- Parsing commands, delivering notices, and labeling and escaping the transcript.
- That the callers' bytes arrive unchanged, and that stalled observers don't hold them up. test/run.stet sends 66 MB with the most rules and 32 observers, half of them stalled.

Speed was measured by hand, on loopback with four cores and three rules. With no observers and with 32, the median round trip was 45 to 60 µs and the callers moved 300 to 450 MB/s of text. The 99th percentile rose by up to 50 µs with 32. Observers have their own thread, so give the relay at least two cores. The worst rules and data that were tried ran at 2 MB/s.
