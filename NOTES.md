# Notes

## Open questions about the spec
- **Are the markers themselves shown?** The spec lets the relay hold back only what might begin a secret. So the opening marker is shown, and the closing one is masked with the text before it. Showing it would mean holding back bytes that might begin a marker.
- **Do markers nest?** Here they don't: private text ends at the first closing marker, so `[[a [[b]] c]]` shows ` c]]`. Markers that overlap can end it early too: with `/*` and `*/`, the text `/*a*/*2 /*/pw*/` shows `pw`. Counting depth would hide the rest of the session after one stray opening marker. And markers don't span directions, so a prompt from one caller doesn't hide the other's answer. Declare that answer as a secret.
- **May an observer learn a secret's length?** Here each hidden byte becomes one `*`, so that offsets in a notice of skipped bytes are the sender's own.
- **May an observer learn how a secret begins?** Holding back only what might begin a secret shows that: the text pauses there. A caller who can also see an observer's screen could guess a secret a byte at a time: `hunter2` took 115 guesses. Hiding that would mean holding back more than the spec allows.
- **May a secret be added during a session?** Here it's refused, since its first bytes may already have been shown.
- **Who may open a session?** Anyone who can reach the port. The spec has no accounts and no encryption, so a name is only what a caller typed.
- **Must sessions be protected from each other?** Here they aren't. Quiet connections stay open, so one client can fill the callers' port with `open`s for as long as it likes. A deadline for starting would stop only the simplest form of that. And one thread masks for every session, so while one floods text that matches 64 secrets, another's round trip takes about 20 ms. Masking on other threads would stop that, but would slow every packet.
- **Does consent cover text that was sent earlier but is still queued?** Here it does. A guest sees what's relayed after the second consent, which includes what a caller sent before the start, or while the other wasn't reading.

## Rules that must always hold
1. No observer sees any byte of a declared secret or of marked private text, even where secrets overlap or the observer joins partway through one.
2. Observers see the same masked text however the bytes were split, and only bytes that might begin a secret are held back.
3. Nobody watches without an invitation and both callers' consent, or sees anything that was relayed before it was given or after it was taken back.
4. Both callers always know who is watching.
5. The callers' own bytes arrive unchanged and in order, and never wait for an observer.
6. An observer who falls behind is told exactly which bytes were skipped.

## Other rules that a user would notice
- Before `ready`, a line that isn't a command or a declaration that's refused ends the session, so that it can't start without a secret. After `ready`, it's only refused.
- A first line or a command of over 8,256 bytes closes its connection, even after `ready`.
- If a caller's control connection closes before the start, the session ends. After the start, the traffic goes on but watching stops for good. Observers can finish reading what came before.
- An observer who is removed gets `removed` in place of whatever it was behind by, with no count of that. What had already been sent to it still arrives.
- When a stream ends partway through what might be a secret, those bytes are masked.
- Only the exact bytes of a secret are masked. A mistyped, encoded or edited copy is shown, and so is a beginning that turns into something else.
- An opening marker may begin inside the private text before it, unless the two markers are the same.
- Private text that's never closed stays masked to the end.
- What a caller sends before the other's stream is attached is kept, and relayed at the start.
- A stream's close is passed on, and the other direction stays open. A reset or a shutdown of the relay resets the streams.
- After its first line, no connection is closed for being quiet. A control connection that takes none of its waiting output for a minute is closed, and so is an observer's after ten.
- An observer that closes its sending side has left. Anything else that it sends is ignored.
- Nobody can be invited while either caller has 256 notices that the relay couldn't send yet.
- Each port takes one connection for every 6 MiB of the relay's memory limit, which `STET_MEMORY` can set. One more gets `error full`, and a session that's under way isn't disturbed.
- Callers and current guests all have different names.
