# Notes

## What must always hold
1. Text outside the marked sections stays the same, byte for byte.
2. Changing my section never changes or loses anybody else's, even if we run at the same time.
3. What I edited by hand is never overwritten or removed without permission, even if I save while an installer is running.
4. After a section is set, every ordering request holds. If they contradict each other, the file isn't touched.
5. A section isn't accepted if another owner already sets one of its keys differently, and I'm told who does, unless one of those two shares the key. Whether two owners clash never depends on what a third has shared.
6. After a crash, a power cut or a full disk, the file is the old one or the new one, and never a mix.
7. While my section relies on the heading above it, setting it again never changes that heading, unless I ask with `--under` or `--global`.
8. A section that I commented out stays off until somebody gives permission.
9. After my `set` succeeds, my section is under the heading that it asked for, or above them all if it's global, and nobody else's `set`, `remove` or `rename` takes it from there.
10. Placing my section never changes which heading anybody else's settings are under.
11. Repeating a `set` or a `rename` that has just succeeded changes nothing.
12. After a section is renamed, `show` prints for NEW exactly what it printed for OLD, and there's no section OLD.
13. No `set` puts a section inside one of my values, as README.md's rules read them.
14. Another installer's `set` never lifts my section above an outside line that it overrides.

## Other rules that a user would notice
These are the ones that neither SPEC.md nor README.md gives. README.md also has the limits.

### Reading lines
- A line is a comment if it begins with `#`, `;` or any section's comment mark. A comment after a value is part of the value.
- Outside the ssh syntax, a setting is `key = value`, `key: value` or `key value`. The key ends at the first space or colon, though not at a colon in a URL or a numeric address. It goes on to an equals sign, as in `export PATH=/bin`, or to a colon that ends the first word, as in `dc:title: a`, unless a word on the way looks like a value. That's one that has a slash, begins with a dash, a quote or a comment mark, or begins with a digit and isn't the last. After `key: ` or `key : `, everything is the value.
- A word that begins with a digit is an address if it begins with an IPv4 one, with two hex groups that each end in a colon, or with two numbers as `8080:80` does. So `2fa:on`, `2fa:1` and `1:on` have keys, but `1:0` doesn't.
- A heading lasts until the next, whoever owns either, and a section is under the last one above its BEGIN marker. The blanks just inside a heading's first bracket, and inside those that end it, don't count. Every bracket does, so `[a]]` isn't `[a]`. Even `[]` is a heading, though its keys are compared with those under none.
- The outside text's values are read as if there were no sections in it, so a backslash never continues into a section's line. A backslash with a blank after it continues nothing, and two in a row do. One at the end of an array, a long string or indented lines continues that value further.
- Inside an array, a comment begins at any comment mark that's outside quotes. A backslash escapes the next character in double quotes, and not in single ones. A quote that its line doesn't close is plain text, unless it's a triple one.

### Clashes and overrides
- The outside text is an owner, and shares nothing. `--share` takes a key without its heading, and shares it under any heading.
- Outside the ssh syntax, keys, headings and values are compared exactly, apart from surrounding whitespace and the spacing between a key's words, so case and quotes matter. An array, a long string or an indented value is compared as a whole, with any comments in it, apart from the whitespace around each line. An owner that repeats a key clashes unless the other gives the same values in the same order.
- A refusal and `check` name only the owners that clash. Clashes between other owners don't block a change.
- Only the outside lines that another section would pass count against lifting it, whoever shares the key. They agree with it if all of its values and theirs are the same, or if both give the same values in the same order. If a move by hand can't be put back for this reason, other installers' `set` exits 4 until that section's own has moved it.

### Placing a section
- A `set` places its section in three steps:
  1. One that asks for a heading, and isn't both under it and outside every value, goes to the block that README.md describes, in the file without it. The global block is everything above the first heading. Any other old section starts from where it is, and a new one from the end of the file.
  2. If the order requires it, the section moves down to the last one that it has to follow. Then any that's still too late, even from a move by hand, moves up to just before the first one that it has to precede. Those that move up to the same section keep their order as far as their own requests allow, but any that's only tied to it by an absent name comes after the rest.
  3. If the section is now inside a value, it goes just below that, or just above if it has to precede a section that's inside. It only stays if it was there already, and neither its old nor its new marker asks for a place. If the requests would still put it or another section inside, the `set` exits 8. That doesn't count a section that hasn't moved, and only turns out to be inside when a comment mark or the ssh syntax comes or goes.
- Requests that an absent section could never satisfy are refused at once, so that its installer doesn't get the blame.
- A change that would break rule 7, 9 or 10 is refused, even with `--force`. That includes adding or dropping a comment mark that decides whether a line such as `[db] // note` is a heading. A section relies on the heading above it, or on having none, if it has settings above any heading of its own. That heading may be another section's, which then can't be removed. A section that's already misplaced blocks nobody, though its settings keep their heading like anybody's.

### The ssh syntax
- HEADING is read with the command's own `--syntax` and `--comment`, whatever the file's sections ask for. A bracketed one is never found in a file that's read as ssh. Messages give such a file's keys in lower case.
- A change that starts or ends the syntax reads the headings of both versions as ssh's, and judges clashes as the new version reads. It isn't refused if a section that hasn't moved then turns out to be misplaced, such as a global one below a `Match` line. In the `set` that ends it, `--under '[db]'` still exits 8, and a global section goes to the top unless it's above the headings of both syntaxes.

### Hand edits, renames and refusals
- Any change to a section's lines or markers is a hand edit, except to its line endings. Lines in an edited section count for clashes and ordering as they now stand.
- A section is commented out if the file doesn't have it, but a line of the outside text is its BEGIN marker behind one or more extra comment marks, each of them punctuation followed by blanks. `set --force` adds it as a new section, and the commented lines stay as outside text.
- A `set` reports the first of these: a marker in the settings, or a heading in those of a section that asks for a place (2), a hand edit (3), `--syntax ssh` where another section asked for a bracketed heading (4), a missing heading (8), contradictory requests (5), no place outside a value (8), and a change of heading, a clash or a lifted override (4).
- A `rename` reports the first of these. It isn't held up by a clash, an unmet request or a misplaced section that was there before, even its own, and it counts a file as missing even if the folder is missing too.
  1. A name is bad, or both are the same (2).
  2. Both names are installed (4).
  3. OLD is installed and NEW is commented out, or OLD is commented out and NEW is neither installed nor commented out (3). Permission is a `set` of NEW with `--force`.
  4. OLD was edited by hand (3). Undo the edit, or `set` or `remove` OLD with `--force`.
  5. The requests would contradict each other, or one that names NEW would be unmet (5). A `set` of OLD with `--before` or `--after` can move it first.

### The file
- New lines get the file's last line ending, LF or CR LF. A file with no final newline stays without one, and the newline before a section that's added to it goes when that section does. That newline is CR LF after a line that ends in a bare CR. It stays if it ends a blank line, or a section whose line before has the other ending.
- The file is taken as bytes, with markers in ASCII, and only a byte order mark at its very start counts. FF FE or FE FF makes it UTF-16. A UTF-8 mark is outside text that stays first: the rest is treated as if it weren't there, though diffs show the real bytes. If a change would bring a mark from further down to the start, and so make the file UTF-16 or uncover a stray marker, it exits 6.
- `check` and `--dry-run` report an edit that was set aside ahead of anything else about the file. If they find one while the folder is locked, they first give a running update up to 3 seconds to put it back. Otherwise they never wait.
- A symbolic link is followed, and stays. If the path comes to lead to another file during an update, as when a link or a folder is replaced, the change is made again there. The diff is of that file alone, and the earlier one may have the change too.
- The file keeps its mode and ACL. Under root it keeps its owner and group too, but any other user becomes its owner, and one who isn't in its group changes that or is denied, as README.md's limits say. It loses a setuid bit along with its owner, and a setgid bit along with its group.
