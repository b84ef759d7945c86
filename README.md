# sections

Lets independent installers keep their own marked sections of one configuration file, on Linux. It honors their ordering requests, and notices hand edits and clashing settings.

Build it with `stet build`, and put tmp/main on your PATH as `sections`.

    echo 'user = www' > app.conf
    echo 'port = 80' | sections set app.conf web --after base
    echo 'threads = 4' | sections set app.conf base

Each `set` prints its change as a unified diff, or nothing if there's none. app.conf is now:

    user = www
    # BEGIN managed-section base sum=2419f8ac75830dd3
    threads = 4
    # END managed-section base
    # BEGIN managed-section web after=base sum=82199efa1a931d13
    port = 80
    # END managed-section web

A third installer can't take the port:

    $ echo 'port = 8080' | sections set app.conf api
    sections: section api has clashing settings:
      section web already sets port to "80", not "8080"
    If a key is meant to be repeated or overridden, pass --share KEY.

## Commands

| Command | What it does |
|-|-|
| `set FILE NAME` | Adds or replaces a section, with the settings on standard input. Creates a missing file. |
| `remove FILE NAME` | Removes a section, if it's there. |
| `show FILE NAME` | Prints a section's settings. |
| `list FILE` | Lists the sections in order, and says which were edited by hand. |
| `check FILE` | Reports hand edits, clashes and misplaced sections, and exits with the first one's code. |

| Option | For | Meaning |
|-|-|-|
| `--before NAME`, `--after NAME` | set | Where the section has to be. Each may be repeated, and NAME needn't be installed yet. |
| `--share KEY` | set | Other owners may set KEY differently, as with `include`. It may be repeated. |
| `--comment MARK` | set | What begins a comment in this file, `#` by default. Write `--comment=--` for SQL or Lua. |
| `--force` | set, remove | Permission to discard hand edits of this section, and nothing more. |
| `--dry-run` | set, remove | Prints the change without making it. |
| `--wait 30s` | set, remove | How long to wait for the lock, or for a program that's writing the file. |

| Exit code | Meaning |
|-|-|
| 0 | Done, or there was nothing to do |
| 1 | Reading or writing failed. After a disk error the change may have been made, so run it again |
| 2 | The command line is wrong, or the settings hold a marker line |
| 3 | The section was edited by hand |
| 4 | A key clashes, or another owner's setting would end up under a different `[heading]` |
| 5 | The ordering requests contradict each other |
| 6 | The file's markers are damaged, and have to be mended by hand |
| 7 | The file was still busy after `--wait` |
| 8 | There's no such section to show |
| 9 | The command worked, but its diff couldn't be printed |
| 10 | An edit was set aside (see below) |

With codes 2 to 8, the file is untouched.

## Locks and editors

The lock is an flock on the file's folder, so `flock /etc vi /etc/app.conf` keeps installers out while you edit.

An editor that ignores the lock is safe too. The tool waits while anything has the file open for writing, and checks the file again just before replacing it. It then swaps the new version with the old in one step, and checks the old one once more. If a save got in, it swaps back and starts over from that save. If a crash or a second save prevents the swap back, the edit stays in a hidden `.sections-…` file in the same folder. Changes to the file then exit with 10 and name it, until you've merged and deleted it.

Three things are beyond it:
- An editor that saves a buffer from before an update undoes that update.
- On a disk that can't swap, such as NFS, a save in the instant after the last check is lost.
- Linux only reports an open writer on a local disk, and only to root or the file's owner.

## What's proved and what's tested

**Proved**
- Taking a file apart into sections and outside text, and putting it back together, changes no byte.
- Without `--force`, no change is computed for a section that counts as edited by hand. That an edit makes it count, by its checksum, is only tested.
- A dry run never calls the code that updates the file.

**Proved, with the help of a check on every call.** The tool checks the order that it chose and parses its own output, and would panic before saving if either were wrong. In the new contents:
- The outside text is the same, byte for byte, apart from a newline after a last line that had none.
- Every other section is there, byte for byte, and no other has appeared.
- After a `set`, every request between two installed sections holds.

Recognizing marker lines and reading the requests in them, which all of these rest on, is only tested.

**Only tested**
- That a fair change is accepted and writes the submitted settings, and that clashes are found and blamed on the right owner (examples and a model).
- That only real contradictions are refused (against trying every order), and which sections move.
- All of the file handling: simultaneous runs, an editor's save, a kill, a power cut and a failing disk, each at every file operation on a simulated machine. The scripts in test/ also race real processes, and run a 12 MB file with 20,000 sections.
