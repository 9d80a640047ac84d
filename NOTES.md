# Notes

## Open questions about the spec
None.

## Rules that must always hold
1. No observer sees any byte of a declared secret or of marked private text, even where secrets overlap or the observer joins partway through one.
2. Given the same order of bytes and switches, observers see the same masked text however the bytes were split, and only bytes that might begin a secret are held back.
3. Nobody watches without an invitation and both callers' consent, or sees anything that was relayed before it was given or after it was taken back.
4. Both callers always know who is watching.
5. The callers' own bytes arrive unchanged and in order, except that TCP urgent bytes are dropped. No caller ever waits for an observer.
6. An observer who falls behind is told exactly which bytes were skipped.
7. Unless a pair's closing marker contains its opening one, no observer sees a byte between any opening marker and the end of the next closing one, whatever came before it.
8. No byte is shown that would be masked if a pair's opening and closing markers simply took turns.
9. No observer sees a byte of a prompt's answer, however quickly it follows the prompt, or of anything relayed while either caller is hiding.
10. Only a caller's own `show` turns its switch off.
11. Prompts and switches only add masks: no byte that secrets and markers mask is shown.
12. An observer who keeps reading always comes to have the latest topic.
13. Both callers are told of every topic, in the order they were set.
14. A topic never reaches a stream, takes up no offsets, and has no effect on which bytes of the traffic are shown.
15. However a stream ends, the other caller and the observers get what had reached the relay from it, apart from the stated limits and announced skips.
16. An observer's copy is never cut short by what it sends, or by its pace while the session lasts.

## Other rules that a user would notice
- Before `ready`, a line that isn't a command or a declaration that's refused ends the session, so that it can't start without a secret. After `ready`, it's only refused.
- A first line or a command of over 8,256 bytes closes its connection, even after `ready`.
- If a caller's control connection closes before the start, the session ends. After the start, the traffic goes on but watching stops for good. Observers can finish reading what came before, but don't get traffic that the relay was still holding, even from a stream that has ended.
- An observer who is removed gets `removed` in place of whatever it was behind by, with no count of that. What had already been sent to it still arrives.
- When a stream ends partway through what might be a secret, those bytes are masked.
- Only the exact bytes of a secret are masked. A mistyped, encoded or edited copy is shown, and so is a beginning that turns into something else.
- Where a pair's markers take turns, an opening one counts if it ends after the private text before it, even if it began inside. If the two markers are the same, it has to begin after that text too.
- A byte counts as relayed once the relay has taken it to pass on, even if the other caller has yet to read it. That's the moment that prompts and switches go by.
- A prompt that ends with a CR or an LF hides its sender's next line, since its own bytes don't end what it hides.
- One appearance of a prompt masks the bytes of a later one on the same line, which still counts.
- `hide`, `show` or `topic` gets `session_over`, as `invite` does, if it arrives just as the session ends.
- Callers get a topic as it was typed, and observers get it with secrets and private text masked.
- A topic that's set again with the same text counts as new, so observers are sent it again.
- A topic isn't sent again when a later declaration would mask more of it.
- An observer is behind, as far as topics go, whenever the relay has something that it has yet to send it. So even a quick reader can get a topic ahead of the last few milliseconds of traffic, or miss one that's replaced at once.
- What a caller sends before the other's stream is attached is kept, and relayed at the start.
- A stream's close is passed on, and the other direction stays open. A shutdown of the relay resets the streams.
- A stream that has closed counts as broken only once a write to it fails, whatever reset follows the close.
- When a stream breaks, observers also get what had reached the relay from the other one, though no caller does. What that caller sends later is dropped, until its reset.
- A close counts once the relay has read all that came before it. So `ended` does wait for a paused caller who is owed more than the sockets hold, which is a few hundred KB.
- After a break, `ended` comes once the relay has read all that was left, which may be before the other caller has it.
- After its first line, no connection is closed for being quiet. A control connection that takes none of its waiting output for a minute is closed.
- An observer that closes its sending side has left, though if it isn't reading, the callers may not be told for ten minutes. Anything else that it sends is ignored, even after its copy has ended.
- Nobody can be invited, and `show` and `topic` are refused, while either caller has 256 notices that the relay couldn't send yet.
- Each port takes one connection for every 6 MiB of the relay's memory limit, which `STET_MEMORY` can set. One more gets `error full`, and a session that's under way isn't disturbed.
- A connection keeps its place until it has taken all that it's owed. An observer's then stays open until it closes or its ten minutes are up, but gives way to a newcomer once it has been quiet for five seconds.
- Callers and current guests all have different names.
