# Notes

## Open questions about the spec
- **Which syntax do settings have?** The spec doesn't say. A line is read as `key = value`, `key: value` or `key value`, under the latest `[heading]`. Blocks such as ssh's `Host` or nginx's braces aren't understood, so the same key in two blocks counts as a clash until a section shares it.
- **Is the text outside the sections an owner?** It's taken to be one, so an installer can't quietly override what the administrator set.
- **Do requests about a section that isn't installed count?** They do. "a before x" and "b after x" put a before b, and requests that x could never satisfy are refused at once, so that x's installer doesn't get the blame.

## What must always hold
1. Text outside the marked sections stays the same, byte for byte.
2. Changing my section never changes or loses anybody else's, even if we run at the same time.
3. What I edited by hand is never overwritten or removed without permission, even if I save while an installer is running.
4. After a section is set, every ordering request holds. If they contradict each other, the file isn't touched.
5. A section isn't accepted if another owner already sets one of its keys differently, and I'm told who does.
6. After a crash, a power cut or a full disk, the file is the old one or the new one, and never a mix.
