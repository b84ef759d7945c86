# Notes

## What must always hold
1. Text outside the marked sections stays the same, byte for byte.
2. Changing my section never changes or loses anybody else's, even if we run at the same time.
3. What I edited by hand is never overwritten or removed without permission, even if I save while an installer is running.
4. After a section is set, every ordering request holds. If they contradict each other, the file isn't touched.
5. A section isn't accepted if another owner already sets one of its keys differently, and I'm told who does, unless one of those two shares the key. Whether two owners clash never depends on what a third has shared.
6. After a crash, a power cut or a full disk, the file is the old one or the new one, and never a mix.
7. While my section relies on the heading above it, setting it again never changes that heading, unless I ask with `--under` or `--global`.
8. A section that I commented out stays off until somebody gives permission.
9. After my `set` succeeds, my section is under the heading that it asked for, or above them all if it's global, and nobody else's `set`, `remove` or `rename` takes it from there.
10. Placing my section never changes which heading anybody else's settings are under.
11. Repeating a `set` or a `rename` that has just succeeded changes nothing.
12. After a section is renamed, `show` prints for NEW exactly what it printed for OLD, and there's no section OLD.
13. No `set` puts a section inside one of my values, as README.md's rules read them.
14. Another installer's `set` never lifts my section above an outside line that it overrides.

## Other rules that a user would notice
- Each `set` replaces the section's requests, shared keys, heading and syntax along with its settings.
- A section that asks for a heading stays where it is if it's under that heading, and outside every value. Otherwise it goes to the first such block that has a place outside every section, in the file without it. It takes the last place there, and rises past outside blank lines and comments. In the ssh syntax, it takes the first place. The global block is everything above the first heading.
- The outside text's values are read as if there were no sections in it, so a section's line is never the one that a backslash continues into. A backslash with a blank after it continues nothing, and two in a row do.
- Inside an array, a comment begins at any comment mark that's outside quotes. A backslash escapes the next character in double quotes, and not in single ones. A quote that its line doesn't close is plain text, unless it's a triple one.
- An indented value ends at a blank line, or at a comment that isn't indented.
- A value that's an array, in triple quotes or indented is compared as a whole, with any comments in it, apart from the whitespace around each line. A backslash at the end of its last line continues it further.
- A section that would land inside a value, once ordering requests are met, goes just below it. It goes just above if it has to precede a section that's inside. If the requests would still put it or another section inside, the `set` exits 8.
- A section that's already inside a value stays there, unless it's the one being set and its old or new marker asks for a place. One that stops asking goes just below the value. If a section hasn't moved, and only turns out to be inside when a comment mark or the ssh syntax comes or goes, nothing is refused.
- The blanks just inside a heading's first bracket, and inside those that end it, don't count. Every bracket does, so `[a]]` isn't `[a]`.
- A section is under the last heading above its BEGIN marker. Even `[]` is a heading for that, though its keys are compared with those under no heading.
- Ordering requests are met after placing. A change is refused, even with `--force`, if it takes any section from the heading that it asked for. That includes adding or dropping a comment mark that decides whether a line such as `[db] // note` is a heading. A section that's already misplaced blocks nobody, though its settings keep their heading like anybody's.
- A `set` reports the first of these: a marker in the settings, or a heading in those of a section that asks for a place (2), a hand edit (3), `--syntax ssh` where another section asked for a bracketed heading (4), a missing heading (8), contradictory requests (5), no place outside a value (8), and a change of heading, a clash or a lifted override (4).
- A `rename` reports the first of these: a bad name, or the same one twice (2), both names installed (4), a hand edit or a section that's commented out (3), and a request that it would break, or any that would contradict each other afterward (5).
- A `rename` of an edited section is refused, since a fresh checksum would let the next `set` overwrite the edit. Undo the edit, or `set` or `remove` OLD with `--force`.
- A `rename` is refused if OLD is installed and NEW is commented out, or if OLD is commented out and NEW is neither installed nor commented out. Permission is a `set` of NEW with `--force`.
- A `rename` never moves the section to meet a request that names NEW. A `set` of OLD with `--before` or `--after` can move it first.
- A `rename` isn't held up by a clash, an unmet request or a misplaced section that was there before, even its own, and mends none of them. It counts a file as missing even if the folder is missing too.
- HEADING is read with the command's own `--syntax` and `--comment`, whatever the file's sections ask for. A bracketed one is never found in a file that's read as ssh.
- Any other new section goes at the end of the file, and an old one keeps its place. If the order requires it, the section being set moves down to the last one that it has to follow, and then any that's still too late moves up to just before the first one that it has to precede. Those that move up to the same section keep their order as far as their own requests allow, but any that's only tied to it by an absent name comes after the rest.
- Requests about a section that isn't installed count. "a before x" and "b after x" put a before b, and requests that x could never satisfy are refused at once, so that x's installer doesn't get the blame.
- Any `set` puts back sections that were moved out of order by hand. `remove` moves nothing.
- Only the outside lines that another section would pass count against lifting it, whoever shares the key. They agree with it if all of its values and theirs are the same, or if both give the same values in the same order. If a move by hand can't be put back for this reason, other installers' `set` exits 4 until that section's own has moved it.
- Any change to a section's lines or markers is a hand edit, except to its line endings. Lines in an edited section count for clashes and ordering as they now stand.
- A section is commented out if the file doesn't have it, but a line of the outside text is its BEGIN marker behind one or more extra comment marks, each of them punctuation followed by blanks. `set --force` adds it as a new section. The commented lines stay as outside text, which only `set` and `rename` treat specially.
- New lines get the file's last line ending, LF or CR LF. A file with no final newline stays without one, and the newline before a section that's added to it goes when that section does. That newline is CR LF after a line that ends in a bare CR. It stays if it ends a blank line, or a section whose line before has the other ending.
- The file is taken as bytes, with markers in ASCII. One that begins with FF FE or FE FF is UTF-16, and every command refuses it.
- A UTF-8 byte order mark at the very start of the file is outside text, and no hand edit. It stays first, and the rest is treated as if it weren't there. Diffs show the real bytes.
- A byte order mark that a change brings from further down to the start of the file then counts like any other. If that would make the file UTF-16, or uncover a stray marker, the change exits 6.
- The text outside the sections is an owner, so an installer can't quietly override what the administrator set.
- While any section asks for the ssh syntax, the whole file is read that way, as README.md describes. If only the old or only the new version of a file asks for it, the headings of both are read that way, and clashes are judged as the new one reads. Messages give its keys in lower case.
- The `set` in which the last section stops asking for ssh still reads headings as ssh's, so `--under '[db]'` exits 8 until a `set` without it, or a `remove`, has dropped the syntax. With `--global`, the section goes to the top unless it's above the headings of both syntaxes.
- Starting or ending the ssh syntax isn't refused if another section, which hasn't moved, then turns out to be misplaced, such as a global one below a `Match` line. `check` reports it, and its own next `set` puts it right.
- Every other file is read in one way, with each line as `key = value`, `key: value` or `key value`, under the latest `[heading]`.
- Outside the ssh syntax, keys, headings and values are compared exactly, apart from surrounding whitespace and the spacing between a key's words, so case and quotes matter. An owner that repeats a key clashes unless the other gives the same values in the same order.
- Outside the ssh syntax, a key ends at the first space or colon, though not at a colon in a URL or a numeric address. It goes on to an equals sign, as in `export PATH=/bin`, or to a colon that ends the first word, as in `dc:title: a`, unless a word on the way looks like a value. That's one that has a slash, begins with a dash, a quote or a comment mark, or begins with a digit and isn't the last. After `key: ` or `key : `, everything is the value.
- A word that begins with a digit is an address if it begins with an IPv4 one, with two hex groups that each end in a colon, or with two numbers as `8080:80` does. So `2fa:on`, `2fa:1` and `1:on` have keys, but `1:0` doesn't.
- A section relies on the heading above it, or on having none, if it has settings above any heading of its own. If its old and new text both do, a `set` that would change that heading without asking is refused, even with `--force`. Headings are compared by name. A new section takes the heading above it, even if that's another section's, which then can't be removed.
- A line is a comment if it begins with `#`, `;` or any section's comment mark. A comment after a value is part of the value.
- `--share` takes a key without its heading, and shares it under any heading. The outside text shares nothing. A refusal and `check` name only the owners that clash. Clashes between other owners don't block a change.
- `check` and `--dry-run` report an edit that was set aside ahead of anything else about the file. If they find one while the folder is locked, they first give a running update up to 3 seconds to put it back. Otherwise they never wait.
- If the path comes to lead to another file during an update, as when a link or a folder is replaced, the change is made again there. The diff is of that file alone, and the earlier one may have the change too.
- A symbolic link is followed, and stays. The file keeps its mode and ACL, and under root, its owner and group. It only loses a setuid bit along with its owner, and a setgid bit along with its group.
