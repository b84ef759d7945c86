# Reviews

The bugs in these two reviews are fixed, and so is the lifted override among the gaps, apart from its `if … fi`.

## 2027-01-06, at 02e317d

### Bug: a bracketed line inside a value counts as a heading, and `set` breaks the file
The first two cases each start from this app.toml, which is valid TOML:

    [db]
    port = 1
    replicas = [
      ["a", 5432],
      ["b", 5433]
    ]

1. **A section is put in the middle of the administrator's value.** Run README.md's own example, `echo 'pool = 5' | sections set app.toml pg --under '[db]'`.
   - Right answer: the section goes after the closing `]`, since README.md says that it goes to the end of the block, and `[db]` is the only heading.
   - What it did: exits 0, with the section between `["a", 5432],` and `["b", 5433]`. Python's tomllib can no longer read the file, and `check` exits 0. Without the `[db]` line, `--global` does the same.
   - The damage can be silent. Take an INI file with the lines `[db]`, `port = 1` and `hosts =`, and then `127.0.0.1` and `[::1]`, both indented. After the same command, Python's configparser finds that `hosts` has lost `[::1]`, and that `pool` is `5\n[::1]`. If a TOML `"""` string has a line `[staging]`, the section becomes part of the string, and its settings have no effect.
2. **A clash between two one-line settings is missed.** Run `echo 'port = 2' | sections set app.toml pg`.
   - Right answer: exit 4, since the outside text sets `port` to 1 under `[db]` (rule 5). NOTES.md only excuses clashes between values of several lines.
   - What it did: exits 0, and so does `check`. tomllib refuses the repeated key. In the INI file above, the administrator's port silently becomes 2.
3. **Good settings are refused.** Give the four lines of `replicas` to `sections set e.toml pg --under '[db]'`, where e.toml is just `[db]`.
   - Right answer: the section is added, since it holds no heading.
   - What it did: exits 2, saying `the settings hold the heading ["b", 5433]`.

### Gaps for the owner to decide
Each was seen, exits 0 and could hurt a user, but follows a ticket or NOTES.md, or could fairly be wanted.
- **`--global` without `--syntax ssh` lands inside sshd_config's last `Match` block.** `PasswordAuthentication no` then covers only that block, and `check` passes.
- **A setting can pass to another block unnoticed.** The file has a `[[s]]`, section a adds a second, and section b adds `admin = true` below that. After `remove` of a, `admin` belongs to the first table, since headings are compared by name. `Host` blocks without `--syntax ssh` do likewise.
- **Block comments aren't seen.** Put `/*` and `*/` around section a, and its next `set --after b` can move it out, which turns it on without `--force`. A `set` of b with `--after a` can move b in, which turns b off.
- **A heading with more on its line is missed.** With `[core]` and then git's `[user] name = x`, a section set `--under '[core]'` lands in `user`. So it is with `[web] // note`, while no section has that comment mark.
- **`Host a # work` isn't `Host a`,** though it is to ssh. With `User alice` under the first, a section with `Host a` and `User bob` is accepted under `--syntax ssh`, and `ssh -G a` still says alice.
- **A `set` of NEW after a refused `rename` turns settings back on.** If OLD, or a line of it, was commented out, only the installer's stopping at exit 3 protects that.
- **The clashes that NOTES.md lists are missed,** such as `Port 22` with `port 23`, and `export P=1` with `P=2`.
- **A failed command in a pipe empties a section,** as in `sections show f typo | sections set f a`.
- **A global section can displace a first line that matters.** In a file that's just `#cloud-config`, it goes above that line.
- **Another hard link keeps the old contents,** with no warning.

### Tried, with no fault found
- 42,000 random runs of `set`, `remove` and `rename`, with requests, both syntaxes, byte order marks, mixed endings, NULs and no final newline. None panicked or changed the outside text, and no refusal touched the file. Each dry run matched the real one, each diff applied with `patch`, each repeat succeeded and changed nothing, and `show` was the same after each rename.
- Renaming an edited or commented-out section, one that names its own new name, and one in a file that's cut short at each byte.
- 60 installers that set, rename and set again, 30 at a time and half through a link. Also 200 renames that were sent a kill at a random moment, and a file held open by a writer.
- A dangling link, a missing folder, a FIFO, closed input, a full output, extended attributes, extreme `--wait` values, `show` piped into `set`, and a section inside the settings.
- Reshuffling a section of 300,000 lines, sorting 100,000 sections, and a line of 10 MB. Each took under a second.

Everything ran as root on a local disk, so other users' permissions and NFS weren't tried.

## 2027-01-07, at b4e7c4b
This review looked where the one above didn't. The code hasn't changed since, so that bug and those gaps still stand.

### Bug 1: a section is put inside a line that a backslash continues
This u.service has its last argument commented out. `systemd-analyze verify` accepts it, and reads the command as `/bin/echo --a`.

    [Service]
    ExecStart=/bin/echo \
      --a \
    #  --b

    [Install]
    WantedBy=multi-user.target

Run `echo 'User=nobody' | sections set u.service harden --under '[Service]'`.
- Right answer: the section goes below the blank line that ends the command, or is refused. README.md does put a section above the comments that close a block, but here they're inside the administrator's value, and no owner would want that value changed.
- What it did: exits 0, with the section right after `--a \`, and `check` exits 0. systemd now reads the command as `/bin/echo --a User=nobody` and sets no user, so the service would run as root, with an extra argument. To see that, run `SYSTEMD_LOG_LEVEL=debug systemd-analyze verify ./u.service`.

### Bug 2: a heading with a `]` in its name is missed
The review above found a heading with more on its line. This one is alone on its line. Each case starts from this app.toml, which is valid TOML:

    [db]
    port = 1

    [host."http://[::1]:5000"]
    verify = true

1. **A section lands in the wrong block.** Run `echo 'pool = 5' | sections set app.toml pg --under '[db]'`.
   - Right answer: the section goes after `port = 1` (rule 9).
   - What it did: exits 0, with the section at the end of the file, and `check` exits 0. Python's tomllib finds `pool` in the host's table, and not in `db`. The same happens with git's `[includeIf "gitdir:~/[Ww]ork/"]`, and with `[[Mm]akefile]` in an .editorconfig. `--global` also lands below such a heading, if it's the only one.
2. **Good requests are refused.** Give the same command `verify = false` instead.
   - Right answer: the section is added, since nobody sets `verify` under `[db]`.
   - What it did: exits 4, saying that the outside text `already sets [db] verify`. Passing the host's heading to `--under` exits 2.
3. **A `remove` changes another section's heading.** In a new file, section a has the host's two lines, and section b then adds `y = 1`. Run `remove` on a.
   - Right answer: exit 4, since b relies on that heading.
   - What it did: exits 0, and `y` becomes a top-level key.

### Bug 3: a clash is missed if a `key:value` line begins with a digit
k.ini has the lines `[a]` and `2fa:on`. Run `echo '2fa:off' | sections set k.ini x`.
- Right answer: exit 4 (rule 5), as it gives for `mfa:on` with `mfa:off`, and for `2fa: on` with `2fa: off`. NOTES.md ends a key at the first colon, unless that's in a URL or a numeric address, and this is neither.
- What it did: exits 0, and so does `check`. Python's configparser, with `strict=False`, now reads `2fa` as `off`.

### More gaps for the owner to decide
Each was seen and could hurt a user, but follows README.md or NOTES.md, or could fairly be wanted. All but the last two exit 0.
- **A third installer's ordering request can switch off another's settings.** A shell file has section a, the outside line `port=80`, and section b with `port=81` and `--share port`. Setting c with `--after b --before a` lifts b above that line, so the port goes from 81 to 80, and `check` passes. In the same way, b can be lifted into an `if false; then … fi` that holds a.
- **Agreeing with another owner can break a TOML file.** If the file has `[db]` and `port = 1`, a section may repeat `port = 1`, or bring a second `[db]`. tomllib refuses both results.
- **The settings' own encoding isn't looked at.** A UTF-8 byte order mark on standard input is copied into the middle of the file, which tomllib then refuses. UTF-16 input is copied in too, NULs and all.
- **A section that's commented out with a word comes back without `--force`,** as after `sed 's/^/#OFF# /'`.
- **More clashes are missed than NOTES.md lists:** `token:YWJj=` with `token:eHl6=`, `listen::80` with `listen::81`, sysctl's `net/ipv4/ip_forward` with `net.ipv4.ip_forward`, and two values of `#define PORT` even under `--comment //`.
- **`--comment '<!--'` is accepted,** though the markers never close such a comment.
- **Without root's powers, a `set` can take a file from its owner.** A group member who changes a file of mode 660 becomes its owner, which shuts out an old owner who isn't in the group. A file of mode 644 loses its group if the user isn't in that group, though NOTES.md says that the group is kept.
- **A dry run passes where the real change is denied,** as with a read-only file or folder.
- **A very long bracketed line is costly.** One of 109 KB, above 20,000 short settings, made a `set` take 6 seconds and 6.5 GB.
- **Anyone who can list the folder can hold off every installer,** since `flock /etc sleep inf` needs no more permission than that. Changes then exit 7.
- **Another program's non-blocking open for writing can fail during an update,** with EAGAIN. It happened twice in 3,900 opens, under constant updates.

### Tried, with no fault found
- Two installers and `check` in loops against a program that keeps appending, at several rates and under load. None of 60,000 appended lines was lost. When one was set aside, the commands exited 10 and named the hidden file.
- SIGINT, SIGTERM, SIGHUP and SIGQUIT halfway through the input and while waiting for the lock. Also non-blocking pipes, input that takes 70 seconds, closed output, and the diff appended to the file itself.
- ACLs, a folder's default ACL, an SELinux label, setuid and setgid bits, umasks, immutable and append-only files, and limits on file size and open files. No failure changed the file or left anything beside it.
- Read-only, unreadable, sticky and unlistable files and folders, with other owners and groups.
- File names with newlines, invalid UTF-8 or 255 bytes, chains and loops of links, `..` through a link, and /proc/self/fd.
- A file of 2 million lines, a diff of 500,000 repetitive lines, 6,000 ordering requests, and a folder of 200,000 files. Each took under 3 seconds, though the first needed 1.2 GB.

Permissions were tried as root without its capabilities, and not as another user. NFS still wasn't tried.
