# Reviews

## 2027-01-06, at 02e317d

### Bug: a bracketed line inside a value counts as a heading, and `set` breaks the file
The first two cases each start from this app.toml, which is valid TOML:

    [db]
    port = 1
    replicas = [
      ["a", 5432],
      ["b", 5433]
    ]

1. **A section is put in the middle of the administrator's value.** Run README.md's own example, `echo 'pool = 5' | sections set app.toml pg --under '[db]'`.
   - Right answer: the section goes after the closing `]`, since README.md says that it goes to the end of the block, and `[db]` is the only heading.
   - What it did: exits 0, with the section between `["a", 5432],` and `["b", 5433]`. Python's tomllib can no longer read the file, and `check` exits 0. Without the `[db]` line, `--global` does the same.
   - The damage can be silent. Take an INI file with the lines `[db]`, `port = 1` and `hosts =`, and then `127.0.0.1` and `[::1]`, both indented. After the same command, Python's configparser finds that `hosts` has lost `[::1]`, and that `pool` is `5\n[::1]`. If a TOML `"""` string has a line `[staging]`, the section becomes part of the string, and its settings have no effect.
2. **A clash between two one-line settings is missed.** Run `echo 'port = 2' | sections set app.toml pg`.
   - Right answer: exit 4, since the outside text sets `port` to 1 under `[db]` (rule 5). NOTES.md only excuses clashes between values of several lines.
   - What it did: exits 0, and so does `check`. tomllib refuses the repeated key. In the INI file above, the administrator's port silently becomes 2.
3. **Good settings are refused.** Give the four lines of `replicas` to `sections set e.toml pg --under '[db]'`, where e.toml is just `[db]`.
   - Right answer: the section is added, since it holds no heading.
   - What it did: exits 2, saying `the settings hold the heading ["b", 5433]`.

### Gaps for the owner to decide
Each was seen, exits 0 and could hurt a user, but follows a ticket or NOTES.md, or could fairly be wanted.
- **`--global` without `--syntax ssh` lands inside sshd_config's last `Match` block.** `PasswordAuthentication no` then covers only that block, and `check` passes.
- **A setting can pass to another block unnoticed.** The file has a `[[s]]`, section a adds a second, and section b adds `admin = true` below that. After `remove` of a, `admin` belongs to the first table, since headings are compared by name. `Host` blocks without `--syntax ssh` do likewise.
- **Block comments aren't seen.** Put `/*` and `*/` around section a, and its next `set --after b` can move it out, which turns it on without `--force`. A `set` of b with `--after a` can move b in, which turns b off.
- **A heading with more on its line is missed.** With `[core]` and then git's `[user] name = x`, a section set `--under '[core]'` lands in `user`. So it is with `[web] // note`, while no section has that comment mark.
- **`Host a # work` isn't `Host a`,** though it is to ssh. With `User alice` under the first, a section with `Host a` and `User bob` is accepted under `--syntax ssh`, and `ssh -G a` still says alice.
- **A `set` of NEW after a refused `rename` turns settings back on.** If OLD, or a line of it, was commented out, only the installer's stopping at exit 3 protects that.
- **The clashes that NOTES.md lists are missed,** such as `Port 22` with `port 23`, and `export P=1` with `P=2`.
- **A failed command in a pipe empties a section,** as in `sections show f typo | sections set f a`.
- **A global section can displace a first line that matters.** In a file that's just `#cloud-config`, it goes above that line.
- **Another hard link keeps the old contents,** with no warning.

### Tried, with no fault found
- 42,000 random runs of `set`, `remove` and `rename`, with requests, both syntaxes, byte order marks, mixed endings, NULs and no final newline. None panicked or changed the outside text, and no refusal touched the file. Each dry run matched the real one, each diff applied with `patch`, each repeat succeeded and changed nothing, and `show` was the same after each rename.
- Renaming an edited or commented-out section, one that names its own new name, and one in a file that's cut short at each byte.
- 60 installers that set, rename and set again, 30 at a time and half through a link. Also 200 renames that were sent a kill at a random moment, and a file held open by a writer.
- A dangling link, a missing folder, a FIFO, closed input, a full output, extended attributes, extreme `--wait` values, `show` piped into `set`, and a section inside the settings.
- Reshuffling a section of 300,000 lines, sorting 100,000 sections, and a line of 10 MB. Each took under a second.

Everything ran as root on a local disk, so other users' permissions and NFS weren't tried.
