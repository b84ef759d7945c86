# sections

`sections` is a Linux command for setup scripts that have to edit the same configuration file. Each script, or installer, keeps its settings in a named section between two marker lines, and the tool leaves the rest of the file alone. It puts each section in the order and under the heading that it asks for. It refuses a change that would overwrite a hand edit, or set a key that somebody else sets differently.

## Getting started

Build it with `stet build`, and put tmp/main on your PATH as `sections`. You can run the examples on this page in order, in an empty folder.

The main command is `set`, which reads a section's settings from standard input. Here two installers add to the same file, and the first asks to come after the second:

    echo 'user = www' > app.conf
    echo 'port = 80' | sections set app.conf web --after base
    echo 'threads = 4' | sections set app.conf base

Each `set` prints its change as a unified diff, or nothing if there's none. app.conf is now:

    user = www
    # BEGIN managed-section base sum=2419f8ac75830dd3
    threads = 4
    # END managed-section base
    # BEGIN managed-section web after=base sum=82199efa1a931d13
    port = 80
    # END managed-section web

A third installer can't take the port. It exits with 4, and the file stays as it was:

    $ echo 'port = 8080' | sections set app.conf api
    sections: section api has clashing settings:
      section web already sets port to "80", not "8080"
    If a key is meant to be repeated or overridden, pass --share KEY.

Before you rely on it, read [what's proved and what's tested](#whats-proved-and-whats-tested), and [the limits](#limits). NOTES.md has the finer rules.

## Commands

| Command | What it does |
|-|-|
| `set FILE NAME` | Adds or replaces a section, with the settings on standard input. Creates a missing file. |
| `remove FILE NAME` | Removes a section, if it's there. |
| `rename FILE OLD NEW` | Renames a section where it stands, if it's there. |
| `show FILE NAME` | Prints a section's settings. |
| `list FILE` | Lists the sections in order, and says which were edited by hand. |
| `check FILE` | Reports an edit that was set aside, or else hand edits, clashes and misplaced sections, and exits with the first one's code. |

| Option | For | Meaning |
|-|-|-|
| `--before NAME`, `--after NAME` | set | Where the section has to be. Each may be repeated, and NAME needn't be installed yet. |
| `--under HEADING` | set | The heading that the section has to be under, such as `'[db]'`. |
| `--global` | set | The section has to be above every heading. |
| `--syntax ssh` | set | Has the whole file read as ssh_config or sshd_config. |
| `--share KEY` | set | This section and any other owner may set KEY differently, as with `include`. That settles nothing between two others. It may be repeated. |
| `--comment MARK` | set | What begins a comment in this file, `#` by default. Write `--comment=--` for SQL or Lua. |
| `--force` | set, remove | Permission to discard hand edits of this section, or to add it again if it was commented out, and nothing more. |
| `--dry-run` | set, remove, rename | Prints the change without making it. |
| `--wait 30s` | set, remove, rename | How long to wait for the lock, or for a program that's writing the file. |

| Exit code | Meaning |
|-|-|
| 0 | Done, or there was nothing to do |
| 1 | Reading or writing failed. After a disk error the change may have been made, so run it again |
| 2 | The command line is wrong, or the settings hold a marker line, or a heading with `--under` or `--global` |
| 3 | The section was edited by hand, or commented out |
| 4 | A key clashes, a setting would end up under a different heading, a section would lose the one that it asked for or be lifted above a line that it overrides, or both names of a `rename` are installed |
| 5 | The ordering requests contradict each other, a `rename` would break one, or `check` found a misplaced section |
| 6 | The file's markers are damaged, and have to be mended by hand, or the file is UTF-16 |
| 7 | The file was still busy after `--wait` |
| 8 | There's no such section to show, or no place under the heading or outside a value |
| 9 | The command worked, but its diff couldn't be printed |
| 10 | An edit was set aside (see below) |

With codes 2 to 8, the file is untouched.

## Headings

A section can ask to be under a heading that the file already has. This one goes after `host = "a"`:

    printf '[db]\nhost = "a"\n\n[web]\nport = 80\n' > app.toml
    echo 'pool = 5' | sections set app.toml pg --under '[db]'

It can also ask to be above every heading. This one goes to the top, so that it isn't part of the `Match` block:

    printf 'Port 22\nMatch User git\n  AllowTcpForwarding no\n' > sshd_config
    echo 'PasswordAuthentication no' | sections set sshd_config harden --global --syntax ssh

A heading runs from the `[` that begins its line to the first `]` that only blanks or a comment follow, so `[[Mm]akefile]` is one.

A section that's already under its heading stays there. Otherwise it goes to the end of the first such block, above any blank lines and comments that close it. A block that lies wholly inside another section has no place for it, and a missing heading is never created. Ordering requests are met after that, and are refused if they'd take the section from its heading.

The BEGIN marker records these options, and each `set` replaces them, so pass them every time. If a hand edit leaves a section away from its heading, `check` reports it, and its own next `set` puts it back.

While any section asks for `--syntax ssh`, every command reads the whole file this way:
- A key is the first word, up to a blank or `=`, and its case doesn't matter, even for `--share`. The value is the rest, after blanks and at most one `=`.
- A `Host` or `Match` line with a value is a heading, and a bracketed line isn't. Two headings are the same if they have the same key, and exactly the same words after it, in order.
- A section goes to the start of its block and not the end, since ssh takes a key's first value.

## Values of several lines

The outside text is all of the file that's in no section. No section is put inside one of its values. A section that would land there goes just below it. Three forms are seen, and none of them in the ssh syntax:
- **A backslash.** An outside setting's line that ends in one goes on, past comments, through the next line, even a blank one. If that line is a heading, or the file ends first, a `set` that needs that place exits with 8 until you add a blank line. A backslash doesn't change which lines are headings or settings.
- **An array or a long string.** A value that begins with `[`, `"""` or `'''` goes on through the line that closes it. Brackets nest, and those in quotes or comments don't count. If its owner's text never closes it, it's one line.
- **Indented lines.** An unindented `key =` with nothing after it goes on through the indented lines below, as far as the first line that's blank or isn't indented.

In the last two, in a section too, the later lines are neither headings nor settings, even if they look like one, or like a comment. If a section that asked for a place is already inside a value, `check` exits with 5, and that section's next `set` moves it out.

## Ordering and overrides

To meet an ordering request, a `set` may lift other sections above some of the outside text. It exits with 4, even with `--force`, if it would lift one above an outside line that sets one of that section's keys differently. The section's own `set` may still move it there.

## Renaming

An installer that changes its section's name renames it first, and then sets it as usual:

    sections rename app.toml pg postgres &&
      echo 'pool = 5' | sections set app.toml postgres --under '[db]'

Only the section's two markers change, in one update. An installer can run it on every upgrade: if OLD was never installed or has been renamed already, or the file is missing, it prints nothing and exits with 0. Other sections' requests that name OLD stay as written, and are then about a section that isn't installed.

It's refused in these cases, and the installer should then stop before its `set`:
- OLD and NEW are the same (2), or both are installed (4).
- OLD was edited by hand, or a section that's commented out would come back, under either name (3). There's no `--force`.
- A request that names NEW isn't met where the section is, or the requests would contradict each other (5).

## Locks and editors

The lock is an flock on the file's folder, so `flock /etc vi /etc/app.conf` keeps installers out while you edit. If the file is a symbolic link, lock the folder that it leads to instead.

A save by an editor that ignores the lock is kept too. The tool waits while anything has the file open for writing, and checks the file again just before replacing it. It then swaps the new version with the old in one step, and checks the old one once more. If a save got in, it swaps back and starts over from that save. If a crash or a second save prevents the swap back, the edit stays in a hidden `.sections-…` file in the same folder. Changes to the file, dry runs and `check` then exit with 10 and name it, until you've merged and deleted it.

## What's proved and what's tested

The proofs are about the file as this tool reads it. That reading is only tested: which lines are markers, headings, settings or comments, what a marker asks for, where a value ends, and which owner and heading each setting has. The program that uses the file may read it differently, and the rules below then don't protect you. [The limits](#limits) list the known cases.

**Proved**
- Taking a file apart into sections and outside text, and putting it back together, changes no byte.
- A file that begins with a UTF-16 byte order mark is never taken apart. That each command then exits with 6 is only tested.
- Without `--force`, a section that was edited by hand isn't replaced, removed or renamed. An edit only goes unnoticed if it changes nothing but line endings, if someone recomputes the checksum, or if the new text happens to have the same one (8 bytes of SHA-256).
- Without `--force`, a section whose BEGIN marker is found commented out isn't added again, by a `set` or by a `rename` to its name. Nor does it come back under a new name, as long as the installer stops when its `rename` is refused.
- What the tool tries to save is the change that was asked for, made to the version of the file that it read, and forced only by `--force`. A dry run writes no file.
- Every clash is found, with the owners who set the key without sharing it, and their values. A section is only refused over a key if it's one of those owners. Whether two owners clash doesn't depend on what a third has shared.
- A `set` isn't refused as a contradiction if the section can go somewhere among the others with every ordering request met. A `rename` may be, since it moves nothing.
- If `check` finds nothing, there's no hand edit, no clash, no unmet ordering request, and no section that asked for a place and is away from its heading or inside a value.
- Repeating a `set` or a `rename` that has just succeeded changes no byte. That the repeat isn't refused is only tested.

**Proved, with the help of a check on every call.** The tool parses its own output, and checks the order, the headings and the places in it. It would refuse or panic before saving if one were wrong. In the new contents:
- After a `set`, the section is there once, with the submitted lines and requests, and doesn't count as edited. After a `remove`, it's gone.
- After a `rename` of an installed section, there's no OLD. NEW is in its place with the same lines and requests, and doesn't count as edited. Nothing has moved, and if every ordering request held, they all still do. That `show` prints those lines, and that each keeps its ending, is only tested.
- The outside text is the same, byte for byte. Only in a file with no final newline may its last line gain or lose an ending, when a section is put after it or goes from there.
- Every other section is there, byte for byte, and no other has appeared. In a file with no final newline, an END marker loses its ending when it becomes the last line, and gains one when it stops being that.
- The other sections keep their order and their places in the outside text, unless a `set` can't meet every ordering request by moving only its own section. Even then, none moves down past any outside text.
- After a `set` or a `remove`, every other owner's settings are under the same headings as before.
- A `set` without `--under` or `--global` leaves a section under the heading that it had, if its old and new text both have settings above any heading of their own.
- After a `set` with `--under` or `--global`, the section begins under that heading, or above them all, as the new file is read. That it holds no heading of its own is only tested.
- After a `set` or a `remove`, every other section that was where it asked to be still is. If a change starts or ends the ssh syntax, the rules about keeping a heading cover only `Host` and `Match` lines, and `check` may then report a section that hasn't moved.
- After a `set`, any section that's inside a value of the outside text was at that same place before. If it's the one that was set, neither its old nor its new marker asks for a place.
- After a `set`, no other section has risen past an outside line that gives one of its keys another value, unless the lines that it passed give that key the same values as it does, in the same order.
- After a `set`, every request between two installed sections holds, and "a before x" with "b after x" puts a before b even if there's no x.
- After a `set`, nobody else sets one of the section's keys differently, unless one of the two shares it. So, sharing aside, it gets its own value, whether the program that uses the file takes a key's first line or its last.

**Only tested**
- That a fair change is accepted, where the section itself goes, which line endings it gets, and that `check` reports nothing false. A model runs histories that mix commands with hand edits, sections that are commented out, requests, `--force`, CR LF, a byte order mark and a missing final newline.
- Which place a section takes under its heading, and that a request for one is only refused for the reasons above, with the right code. A model tries every place, in histories that mix both syntaxes, ordering requests and sections that are moved by hand.
- Where a value of several lines ends, on drawn arrays, strings, indented lines and backslashes. Also that a section goes just past one, and that a `set` is only refused for want of a place when the rules say so.
- That a lift is only refused over lines that disagree with the section, and that the message names it and the key.
- When a `rename` is refused, and that the usual `set` has nothing to change after one.
- That a byte order mark stays first, and changes nothing else.
- That a refusal's message names the right owners and values, and that only a real change of heading is refused. Another model draws headings, repeated and shared keys, each form of line, settings in the outside text, and requests that move the section.
- When other sections have to move: that only real contradictions are refused, and that each moves no further than it must (against trying every order of four names).
- That every edit of one byte of a sample section is noticed, or leaves the markers damaged.
- Parsing the command line, passing on the file's path and `--share`, the diffs and the exit codes.
- That `check` and a dry run report an edit that was set aside, and not an update that's running or was killed.
- That the file keeps its mode, with any setuid, setgid or sticky bit.
- All of the file handling, including that a change which succeeds is saved at all: simultaneous runs, an editor that saves, creates or deletes the file, a link or a folder that's replaced, a kill, a power cut and a failing disk, each at every file operation on a simulated machine. The scripts in test/ also race real processes, which is all that tries two saves within one swap, and run files of up to 12 MB with 20,000 sections.

## Limits

The tool knows no file format exactly, and never checks that the result is valid. Unless a line below says otherwise, the command succeeds with no warning.

**A section can land in the wrong place.**
- Without `--syntax ssh`, `Host` and `Match` lines aren't headings. So `--global` alone lands in the last `Match` block of an sshd_config.
- A heading with more on its line is missed, such as git's `[user] name = x`, or `[web] // note` while no section has that comment mark. A shell line such as `[ -f a ] && [ -f b ]` is mistaken for one.
- Headings are compared by name, so two `[[table]]` blocks count as one. Removing the section that begins the second passes the settings below it to the first.
- Blocks such as `if … fi` aren't seen, so an ordering request can move a section into or out of one. With a block comment such as `/* … */`, that turns the section off or on, without `--force`.
- Only the three forms of value above are seen, and not braces, a here-document or YAML's `|`. Nor is a value that one owner's text begins and another's goes on with, as when a section's settings end in a backslash, or begin with an indented line.
- An indented value ends at a blank line or an unindented comment. Python's configparser reads on past those, so a section can still split a value for it.
- A global section can go above a line that has to be first, such as `#!/bin/sh` or `#cloud-config`.

**A clash can be missed, or found where there's none.**
- Two lines only clash if the tool reads the same key under the same heading. It misses `Port 22` with `port 23` outside the ssh syntax, `export P=1` with `P=2`, `X := 1` with `X = 2`, and sysctl's `net/ipv4/ip_forward` with `net.ipv4.ip_forward`.
- It can take part of a value for the key. So it misses `binddn cn=a` with `binddn uid=b`, `password abc=` with `password xyz=`, `token:YWJj=` with `token:eHl6=`, and `listen::80` with `listen::81`. It also misses values of several lines in a form that it doesn't see.
- A line that begins with `#` or `;` is always a comment, so two values of `#define PORT` never clash.
- In the ssh syntax, patterns aren't interpreted, even `Host *` and `Match all`. Neither counts as global, and a key under one heading never clashes with a key under another, or with a global one. `Host a # work` is another heading than `Host a`, and `Include` isn't followed.
- Some harmless lines are refused until one of their owners shares the key. One kind is the same key in two blocks that the tool can't tell apart, as with nginx's braces, TOML's `[[table]]`, or `Host` without `--syntax ssh`. The other is lines that only begin alike, such as `declare -x A=1` with `declare -x B=1`, or two NFS mounts of one host.

**What you give it can break the file.**
- A section may repeat another owner's line or heading, which TOML doesn't allow.
- Standard input is copied whatever its encoding. A byte order mark there ends up in the middle of the file, which breaks TOML, and so does UTF-16 input. A file that's UTF-16 itself is only refused if it begins with that mark.
- Empty input makes an empty section, so a failed command in a pipe empties one, as in `sections show app.conf typo | sections set app.conf web`.
- The markers never close a comment, though `--comment '<!--'` is accepted.

**A section that you turned off can come back.**
- If it's commented out with a word, as in `#OFF# `, or deleted outright, its next `set` adds it again. The tool keeps no record beside the file, so `check` can't tell that it's gone.
- After a refused `rename`, a `set` of NEW turns on whatever you had commented out in OLD. Only the installer's stopping prevents that.

**Other programs can get in the way.**
- An editor that saves a buffer from before an update undoes that update, and `check` can't tell.
- On a disk that can't swap, such as NFS, a save in the instant after the last check is lost.
- Linux only reports an open writer on a local disk, and only to root or the file's owner. Otherwise the tool doesn't wait for one.
- Another program's non-blocking open for writing can fail with EAGAIN during an update.
- Anyone who can list the folder can hold its lock, and every change then exits with 7.
- `check` and a dry run don't look for an edit that was set aside in a folder that you may not list, or through a link that a change would refuse to follow, such as another user's in /tmp.

**The file is replaced by a new one.**
- You need permission to write both the file and its folder. A dry run doesn't try that, so it can pass where the real change is denied.
- Unless you're root, you become the file's owner, which can shut out the old one. If you aren't in the file's group, it gets yours. But if that group has other permissions than everybody else, the change is denied instead.
- Another hard link keeps the old contents, and a file that's a mount point can't be replaced.
- The whole file is held in memory, with a copy of its heading for each setting. A heading of 100 KB above 20,000 settings takes several gigabytes.
