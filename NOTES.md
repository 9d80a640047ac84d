# Notes

## Open questions about the spec
- **Are the markers themselves shown?** The spec lets the relay hold back only what might begin a secret. So the opening marker is shown, and the closing one is masked with the text before it. Showing it would mean holding back bytes that might begin a marker.
- **Do markers nest?** Here they don't: private text ends at the first closing marker. Nor do they span directions, so a prompt from one caller doesn't hide the other's answer. Declare that answer as a secret.
- **May an observer learn a secret's length?** Here each hidden byte becomes one `*`, so that offsets in a notice of skipped bytes are the sender's own.
- **May a secret be added during a session?** Here it's refused, since its first bytes may already have been shown.
- **Who may open a session?** Anyone who can reach the port. The spec has no accounts and no encryption, so a name is only what a caller typed.

## Rules that must always hold
1. No observer sees any byte of a declared secret or of marked private text, even where secrets overlap or the observer joins partway through one.
2. Observers see the same masked text however the bytes were split, and only bytes that might begin a secret are held back.
3. Nobody watches without an invitation and both callers' consent, or sees anything that was sent before it was given or after it was taken back.
4. Both callers always know who is watching.
5. The callers' own bytes arrive unchanged and in order, and never wait for an observer.
6. An observer who falls behind is told exactly which bytes were skipped.
