# Notes

## Open questions about the spec
None.

## Rules that must always hold
1. No observer sees a byte that's hidden, and no way of hiding uncovers what another hides. That holds even where they overlap, or the observer joins partway through. These bytes are hidden:
   - Every byte of a declared secret.
   - Marked private text. That's all that would be masked if a pair's markers took turns and, unless the closing marker contains the opening one, all between any opening marker and the end of the next closing one.
   - A prompt's answer, however quickly it follows the prompt.
   - All that's relayed while either caller is hiding. Only a caller's own `show` turns its switch off.
2. Given the same order of bytes and switches, observers see the same masked text however the bytes were split, and only bytes that might begin a secret are held back.
3. Nobody watches without an invitation and both callers' consent, or sees anything that was relayed before it was given or after it was taken back.
4. Both callers always know who is watching.
5. The callers' own bytes arrive unchanged and in order, however a stream ends, apart from TCP urgent bytes and the limits in README.md. Nothing is added to them, and no caller ever waits for an observer.
6. An observer gets all that had reached the relay, or is told exactly which bytes were skipped, apart from the limits here and in README.md. Its copy is never cut short by what it sends, or by its pace while the session lasts.
7. Both callers are told of every topic, in the order they were set, and an observer who keeps reading always comes to have the latest. A topic is no part of the traffic, so it takes up no offsets and has no effect on which bytes are shown.

## Other rules that a user would notice

### Commands
- Before `ready`, a line that isn't a command or a declaration that's refused ends the session, so that it can't start without a secret. After `ready`, it's only refused.
- A first line or a command of over 8,256 bytes closes its connection, even after `ready`.
- Callers and current guests all have different names.
- Nobody can be invited while either caller has 256 notices that the relay couldn't send yet.
- `hide` or `show` gets `session_over` if it arrives just as the session ends.

### Masking
- When a stream ends partway through what might be a secret, those bytes are masked. A beginning that turns into something else is shown.
- Where a pair's markers take turns, an opening one counts if it ends after the private text before it, even if it began inside. If the two markers are the same, it has to begin after that text too.
- A byte counts as relayed once the relay has taken it to pass on, even if the other caller has yet to read it.
- A prompt that ends with a CR or an LF hides its sender's next line, since its own bytes don't end what it hides.
- One appearance of a prompt masks the bytes of a later one on the same line.

### Topics
- Observers are sent a topic again if it's set again with the same text, but not when a later declaration would mask more of it.
- An observer is behind, as far as topics go, whenever the relay has something that it has yet to send it. So even a quick reader can get a topic ahead of the last few milliseconds of traffic, or miss one that's replaced at once.

### Streams
- What a caller sends before the other's stream is attached is kept, and relayed at the start.
- A stream's close is passed on, and the other direction stays open. A shutdown of the relay resets the streams.
- A close counts once the relay has read all that came before it. So `ended` waits for a paused caller who is owed more than the sockets hold, which is a few hundred KB.
- A stream that has closed counts as broken only once a write to it fails, whatever reset follows the close.
- When a stream breaks, observers also get what had reached the relay from the other one, though no caller does. What that caller sends later is dropped, until its reset.
- After a break, `ended` comes once the relay has read all that was left, which may be before the other caller has it.

### Control connections and observers
- If a caller's control connection closes before the start, the session ends. After the start, the traffic goes on but watching stops for good. Observers can finish reading what came before, but don't get traffic that the relay was still holding.
- After its first line, no connection is closed for being quiet, but a control connection that takes none of its waiting output for a minute is.
- An observer who is removed gets `removed` in place of whatever it was behind by, with no count of that.
- An observer that closes its sending side has left, though if it isn't reading, the callers may not be told for ten minutes. Anything else that it sends is ignored, even after its copy has ended.

### A full relay
- Each port takes one connection for every 6 MiB of the relay's memory limit, which `STET_MEMORY` can set. One more gets `error full`.
- A connection keeps its place until it has taken all that it's owed. An observer's then stays open until it closes or its ten minutes are up, but gives way to a newcomer once it has been quiet for five seconds.
