# sections

`sections` is a Linux command for setup scripts that have to edit the same configuration file. Each script, or installer, keeps its settings in a named section between two marker lines, and the tool leaves the rest of the file alone. It puts each section in the order and under the heading that it asks for. It refuses a change that would overwrite a hand edit, or set a key that somebody else sets differently.

## Getting started

Build it with `stet build`, and put tmp/main on your PATH as `sections`. You can run the examples on this page in order, in an empty folder.

The main command is `set`, which reads a section's settings from standard input. Here two installers add to the same file, and the first asks to come after the second:

    echo 'user = www' > app.conf
    echo 'port = 80' | sections set app.conf web --after base
    echo 'threads = 4' | sections set app.conf base

Each `set` prints its change as a unified diff, or nothing if there's none. app.conf is now:

    user = www
    # BEGIN managed-section base sum=2419f8ac75830dd3
    threads = 4
    # END managed-section base
    # BEGIN managed-section web after=base sum=82199efa1a931d13
    port = 80
    # END managed-section web

A third installer can't take the port. It exits with 4, and the file stays as it was:

    $ echo 'port = 8080' | sections set app.conf api
    sections: section api has clashing settings:
      section web already sets port to "80", not "8080"
    If a key is meant to be repeated or overridden, pass --share KEY.

Before you rely on it, read [what's proved and what's tested](#whats-proved-and-whats-tested), and [the limits](#limits). NOTES.md has the finer rules.

## Commands

| Command | What it does |
|-|-|
| `set FILE NAME` | Adds or replaces a section, with the settings on standard input. Creates a missing file. |
| `remove FILE NAME` | Removes a section, if it's there. |
| `rename FILE OLD NEW` | Renames a section where it stands, if it's there. |
| `show FILE NAME` | Prints a section's settings. |
| `list FILE` | Lists the sections in order, and says which were edited by hand. |
| `check FILE` | Reports an edit that was set aside, or else hand edits, clashes and misplaced sections, and exits with the first one's code. |

| Option | For | Meaning |
|-|-|-|
| `--before NAME`, `--after NAME` | set | Where the section has to be. Each may be repeated, and NAME needn't be installed yet. |
| `--under HEADING` | set | The heading that the section has to be under, such as `'[db]'`. |
| `--global` | set | The section has to be above every heading. |
| `--syntax ssh` | set | Has the whole file read as ssh_config or sshd_config. |
| `--share KEY` | set | This section and any other owner may set KEY differently, as with `include`. That settles nothing between two others. It may be repeated. |
| `--comment MARK` | set | What begins a comment in this file, `#` by default. Write `--comment=--` for SQL or Lua. |
| `--force` | set, remove | Permission to discard hand edits of this section, or to add it again if it was commented out, and nothing more. |
| `--dry-run` | set, remove, rename | Prints the change without making it. |
| `--wait 30s` | set, remove, rename | How long to wait for the lock, or for a program that's writing the file. |

| Exit code | Meaning |
|-|-|
| 0 | Done, or there was nothing to do |
| 1 | Reading or writing failed. After a disk error the change may have been made, so run it again |
| 2 | The command line is wrong, or the settings hold a marker line, or a heading with `--under` or `--global` |
| 3 | The section was edited by hand, or commented out |
| 4 | A key clashes, a setting would end up under a different heading, a section would lose the one that it asked for or be lifted above a line that it overrides, or both names of a `rename` are installed |
| 5 | The ordering requests contradict each other, a `rename` would break one, or `check` found a misplaced section |
| 6 | The file's markers are damaged, and have to be mended by hand, or the file is UTF-16 |
| 7 | The file was still busy after `--wait` |
| 8 | There's no such section to show, or no place under the heading or outside a value |
| 9 | The command worked, but its diff couldn't be printed |
| 10 | An edit was set aside (see below) |

With codes 2 to 8, the file is untouched.

## Headings

A section can ask to be under a heading that the file already has. This one goes after `host = "a"`:

    printf '[db]\nhost = "a"\n\n[web]\nport = 80\n' > app.toml
    echo 'pool = 5' | sections set app.toml pg --under '[db]'

It can also ask to be above every heading. This one goes to the top, so that it isn't part of the `Match` block:

    printf 'Port 22\nMatch User git\n  AllowTcpForwarding no\n' > sshd_config
    echo 'PasswordAuthentication no' | sections set sshd_config harden --global --syntax ssh

A heading runs from the `[` that begins its line to the first `]` that only blanks or a comment follow, so `[[Mm]akefile]` is one.

A section that's already under its heading stays there. Otherwise it goes to the end of the first such block, above any blank lines and comments that close it. A block that lies wholly inside another section has no place for it, and a missing heading is never created. Ordering requests are met after that, and are refused if they'd take the section from its heading.

The BEGIN marker records a section's heading, syntax, ordering requests and shared keys. Each `set` replaces them all, so pass them every time. If a hand edit leaves a section away from its heading, `check` reports it, and its own next `set` puts it back.

While any section asks for `--syntax ssh`, every command reads the whole file this way:
- A key is the first word, up to a blank or `=`, and its case doesn't matter, even for `--share`. The value is the rest, after blanks and at most one `=`.
- A `Host` or `Match` line with a value is a heading, and a bracketed line isn't. Two headings are the same if they have the same key, and exactly the same words after it, in order.
- A section goes to the start of its block and not the end, since ssh takes a key's first value.

## Values of several lines

The outside text is all of the file that's in no section. No section is put inside one of its values. A section that would land there goes just below it. Three forms are seen, and none of them in the ssh syntax:
- **A backslash.** An outside setting's line that ends in one goes on, past comments, through the next line, even a blank one. If that line is a heading, or the file ends first, a `set` that needs that place exits with 8 until you add a blank line. A backslash doesn't change which lines are headings or settings.
- **An array or a long string.** A value that begins with `[`, `"""` or `'''` goes on through the line that closes it. Brackets nest, and those in quotes or comments don't count. If its owner's text never closes it, it's one line.
- **Indented lines.** An unindented `key =` with nothing after it goes on through the indented lines below, as far as the first line that's blank or isn't indented, even if that's a comment.

In the last two, in a section too, the later lines are neither headings nor settings, even if they look like one, or like a comment. If a section that asked for a place is already inside a value, `check` exits with 5, and that section's next `set` moves it out.

## Ordering and overrides

A `set` meets every section's ordering requests, and so puts back a section that was moved out of order by hand. A `remove` moves nothing.

To meet an ordering request, a `set` may lift other sections above some of the outside text. It exits with 4, even with `--force`, if it would lift one above an outside line that sets one of that section's keys differently. The section's own `set` may still move it there.

## Renaming

An installer that changes its section's name renames it first, and then sets it as usual:

    sections rename app.toml pg postgres &&
      echo 'pool = 5' | sections set app.toml postgres --under '[db]'

Only the section's two markers change, in one update. An installer can run it on every upgrade: if OLD was never installed or has been renamed already, or the file is missing, it prints nothing and exits with 0. Other sections' requests that name OLD stay as written, and are then about a section that isn't installed.

It's refused in these cases, and the installer should then stop before its `set`:
- OLD and NEW are the same (2), or both are installed (4).
- OLD was edited by hand, or a section that's commented out would come back, under either name (3). There's no `--force`.
- A request that names NEW isn't met where the section is, or the requests would contradict each other (5).

## Locks and editors

The lock is an flock on the file's folder, so `flock /etc vi /etc/app.conf` keeps installers out while you edit. If the file is a symbolic link, lock the folder that it leads to instead.

A save by an editor that ignores the lock is kept too. The tool waits while anything has the file open for writing, and checks the file again just before replacing it. It then swaps the new version with the old in one step, and checks the old one once more. If a save got in, it swaps back and starts over from that save. If a crash or a second save prevents the swap back, the edit stays in a hidden `.sections-…` file in the same folder. Changes to the file, dry runs and `check` then exit with 10 and name it, until you've merged and deleted it.

## What's proved and what's tested

The proofs are about the new contents that the tool works out, from the file as it reads it. How it reads the file, and how it saves the result, are only tested. The program that uses the file may read it differently, and the rules below then don't protect you. [The limits](#limits) list the known cases.

### Proved

- **Your edit of a section isn't overwritten.** Without `--force`, an edited section isn't replaced, removed or renamed. An edit only goes unnoticed if it changes nothing but line endings, if someone recomputes the checksum, or if the new text happens to have the same one (8 bytes of SHA-256).
- **A section that you commented out stays off,** if the tool recognizes its commented BEGIN marker. Without `--force`, neither a `set` nor a `rename` to its name adds it again. Nor does it come back under a new name, as long as the installer stops when its `rename` is refused.
- **Clashes are found, and blamed on the right owners.** Those are the ones who set the key without sharing it. A section is only refused for a clash if it's one of them, and what a third owner has shared never decides whether two others clash.
- **An order that can be met by moving just your section isn't called a contradiction.** That's for `set`. A `rename` may be refused, since it moves nothing.
- **When `check` passes, nothing that it looks for is wrong.** There's no hand edit, no clash and no unmet ordering request. No section that asked for a place is under another heading or inside a value.
- **A `set` or a `rename` is safe to repeat.** If it has just succeeded, running it again changes no byte.
- **The tool only tries to save what you asked for.** That's your change, made to the version of the file that it read, and forced only by `--force`. A dry run writes no file.
- **Reading the file loses nothing.** Taking it apart into sections and putting it back together changes no byte. A file that begins with a UTF-16 byte order mark is never taken apart.

### Proved, with a check on every call

Before it saves, the tool reads its own output back, and checks the order, the headings and the places in it. It would refuse or panic if one were wrong. So whenever a change succeeds:

- **The change is made.** After a `set`, the section is there once, with your lines and requests, and doesn't count as edited. After a `remove`, it's gone.
- **A `rename` changes only the name.** OLD is gone, and NEW is in its place with the same lines and requests, and doesn't count as edited. Nothing moves, and if every ordering request held, they all still do.
- **Everybody else's text is the same, byte for byte.** That covers the outside text and every other section, and no other section appears. The one exception is in a file with no final newline, where a line may lose its ending when it becomes the last, or gain one when it stops being the last.
- **After a `set`, the order is as everybody asked.** Every request between two installed sections holds, and "a before x" with "b after x" puts a before b even if there's no x.
- **Other sections only move when they have to,** which is when a `set` can't meet every request by moving its own. Even then, none moves down past any outside text.
- **Nobody's override is undone by such a move.** No other section rises past an outside line that gives one of its keys another value, unless the lines that it passes give that key the same values as it does, in the same order.
- **After a `set`, nobody else sets one of your keys differently,** unless one of you shares it. So, sharing aside, you get your own value, whether the program that uses the file takes a key's first line or its last.
- **Your section is under the right heading.** With `--under` or `--global`, it begins where you asked. Without them it keeps the heading that it had, if its old and new text both have settings above any heading of their own.
- **Everybody else keeps their headings.** After a `set` or a `remove`, their settings are under the same ones, and a section that was under the one that it asked for still is. If the change starts or ends the ssh syntax, the rules about keeping a heading cover only `Host` and `Match` lines, and `check` may then report a section that hasn't moved.
- **A `set` puts no section inside a value of the outside text.** One that's there already may stay. The section being set only does if neither its old nor its new marker asks for a place.

### Only tested

- **Reading the file is only tested.** That covers which lines are markers, headings, settings or comments, what a marker asks for, where a value ends, and which owner and heading each setting has. The tests draw keys, headings, arrays, strings, indented lines and backslashes, and try every edit of one byte of a sample section.
- **So is saving it,** including that a change which succeeds is saved at all, and that the file keeps its mode. On a simulated machine, the tests try simultaneous runs, an editor that saves, creates or deletes the file, a link or a folder that's replaced, a kill, a power cut and a failing disk, each at every file operation. They also see that `check` and a dry run report an edit that was set aside, and not an update that's running or was killed.
- **So is most of when a command is refused.** Simple models check that a fair change is accepted, that a refusal has the right code and names the right owners, keys and values, and that `check` reports nothing false. Tests also see that a repeated command isn't refused, that the usual `set` has nothing to change after a `rename`, and that settings with a heading of their own can't ask for a place.
- **So is exactly where a section goes, and which line endings it gets.** The models try every place and every order of four names. They run histories that mix commands with hand edits, both syntaxes, CR LF, a byte order mark and a missing final newline.
- **So is the command line:** parsing it, passing on the file's path and `--share`, what `show` and `list` print, the diffs and the exit codes.

The scripts in test/ also race real processes, which is all that tries two saves within one swap, and run files of up to 12 MB with 20,000 sections.

## Limits

The tool knows no file format exactly, and never checks that the result is valid. Unless a line below says otherwise, the command succeeds with no warning.

**A section can land in the wrong place.**
- Without `--syntax ssh`, `Host` and `Match` lines aren't headings. So `--global` alone lands in the last `Match` block of an sshd_config.
- A heading with more on its line is missed, such as git's `[user] name = x`, or `[web] // note` while no section has that comment mark. A shell line such as `[ -f a ] && [ -f b ]` is mistaken for one.
- Headings are compared by name, so two `[[table]]` blocks count as one. Removing the section that begins the second passes the settings below it to the first.
- Blocks such as `if … fi` aren't seen, so an ordering request can move a section into or out of one. With a block comment such as `/* … */`, that turns the section off or on, without `--force`.
- Only the three forms of value above are seen, and not braces, a here-document or YAML's `|`. Nor is a value that one owner's text begins and another's goes on with, as when a section's settings end in a backslash, or begin with an indented line.
- An indented value ends at a blank line or an unindented comment. Python's configparser reads on past those, so a section can still split a value for it.
- A global section can go above a line that has to be first, such as `#!/bin/sh` or `#cloud-config`.

**A clash can be missed, or found where there's none.**
- Two lines only clash if the tool reads the same key under the same heading. It misses `Port 22` with `port 23` outside the ssh syntax, `export P=1` with `P=2`, `X := 1` with `X = 2`, and sysctl's `net/ipv4/ip_forward` with `net.ipv4.ip_forward`.
- It can take part of a value for the key. So it misses `binddn cn=a` with `binddn uid=b`, `password abc=` with `password xyz=`, `token:YWJj=` with `token:eHl6=`, and `listen::80` with `listen::81`. It also misses values of several lines in a form that it doesn't see.
- A line that begins with `#` or `;` is always a comment, so two values of `#define PORT` never clash.
- In the ssh syntax, patterns aren't interpreted, even `Host *` and `Match all`. Neither counts as global, and a key under one heading never clashes with a key under another, or with a global one. `Host a # work` is another heading than `Host a`, and `Include` isn't followed.
- Some harmless lines are refused until one of their owners shares the key. One kind is the same key in two blocks that the tool can't tell apart, as with nginx's braces, TOML's `[[table]]`, or `Host` without `--syntax ssh`. The other is lines that only begin alike, such as `declare -x A=1` with `declare -x B=1`, or two NFS mounts of one host.

**What you give it can break the file.**
- A section may repeat another owner's line or heading, which TOML doesn't allow.
- Standard input is copied whatever its encoding. A byte order mark there ends up in the middle of the file, which breaks TOML, and so does UTF-16 input. A file that's UTF-16 itself is only refused if it begins with that mark.
- Empty input makes an empty section, so a failed command in a pipe empties one, as in `sections show app.conf typo | sections set app.conf web`.
- The markers never close a comment, though `--comment '<!--'` is accepted.

**A section that you turned off can come back.**
- If it's commented out with a word, as in `#OFF# `, or deleted outright, its next `set` adds it again. The tool keeps no record beside the file, so `check` can't tell that it's gone.
- After a refused `rename`, a `set` of NEW turns on whatever you had commented out in OLD. Only the installer's stopping prevents that.

**Other programs can get in the way.**
- An editor that saves a buffer from before an update undoes that update, and `check` can't tell.
- On a disk that can't swap, such as NFS, a save in the instant after the last check is lost.
- Linux only reports an open writer on a local disk, and only to root or the file's owner. Otherwise the tool doesn't wait for one.
- Another program's non-blocking open for writing can fail with EAGAIN during an update.
- Anyone who can list the folder can hold its lock, and every change then exits with 7.
- `check` and a dry run don't look for an edit that was set aside in a folder that you may not list, or through a link that a change would refuse to follow, such as another user's in /tmp.

**The file is replaced by a new one.**
- You need permission to write both the file and its folder. A dry run doesn't try that, so it can pass where the real change is denied.
- Unless you're root, you become the file's owner, which can shut out the old one. If you aren't in the file's group, it gets yours. But if that group has other permissions than everybody else, the change is denied instead.
- Another hard link keeps the old contents, and a file that's a mount point can't be replaced.
- The whole file is held in memory, with a copy of its heading for each setting. A heading of 100 KB above 20,000 settings takes several gigabytes.
