// The command line: reads the arguments, runs one command and reports how it went.
import cli
import diff
import io
import system
import ./audit
import ./changes { Change }
import ./document { Damage }
import ./headings
import ./problem { Problem }
import ./section { CommentMark, Header, Name, Scope }
import ./shared_file
import ./swap

// Maintains marked sections of a configuration file that several installers share.
type Command =
  | set(file: cli.File, name: Name, SetOptions)  // add or replace a section, from standard input
  | remove(file: cli.File, name: Name, WriteOptions)  // remove a section, if it's there
  | rename(file: cli.File, old: Name, new: Name, RenameOptions)  // rename a section, if it's there
  | show(file: cli.File, name: Name)  // print a section's settings
  | list(file: cli.File)  // list the sections, and say which were edited by hand
  | check(file: cli.File)  // report hand edits, clashes and misplaced sections

data SetOptions {
  before: List<Name>,          // come before this section
  after: List<Name>,           // come after this section
  share: List<Text>,           // let other owners set this key differently
  comment: CommentMark = "#",  // what begins a comment in this file
  under: Text?,                // go under this heading
  global: Bool,                // go above every heading
  syntax: SyntaxName?,         // "ssh", to read the file as ssh_config or sshd_config
  write: WriteOptions,
} where under is none or not global, "--under can't be used with --global"

fn SetOptions.scope(self) -> Scope? {
  if @global { :global } else { :under(system.raw_name_bytes(try @under)) }
}

type SyntaxName = Text where it == "ssh", "has to be ssh"

const default_wait = 30s

data WriteOptions {
  force: Bool,                    // discard hand edits of this section
  dry_run: Bool,                  // print the change, but don't make it
  wait: Duration = default_wait,  // how long to wait for other programs to finish with the file
}

data RenameOptions {
  dry_run: Bool,                  // print the change, but don't make it
  wait: Duration = default_wait,  // how long to wait for other programs to finish with the file
}

Command is cli.Cli

SetOptions is cli.Cli {
  before as "--before NAME",
  after as "--after NAME",
  share as "--share KEY",
  comment as "--comment MARK",
  under as "--under HEADING",
  syntax as "--syntax NAME"
}

// No command writes in any other way.
claim never uses files except [files.read, shared_file.fail_if_set_aside, shared_file.update]
claim never uses shared_file.update except [make_change]

fn set(path: Path, name: Name, options: SetOptions) {
  claim before make_change(_, change, write) {
    write == options.write
      and change is :set(header, settings)
      and header.name == name
      and header.comment == options.comment
      and header.before == options.before
      and header.after == options.after
      and header.scope == options.scope()
      and (header.syntax == :ssh) == (options.syntax is not none)
      and last io.read_stdin returned input
      and settings == input
  }

  shared_keys = options.share.map(key => system.raw_name_bytes(key))
  header = Header {
    name,
    comment: options.comment,
    before: options.before,
    after: options.after,
    shared_keys,
    scope: options.scope(),
    syntax: if options.syntax is none { :general } else { :ssh },
  }

  if header.scope is not none and headings.wanted_heading(header) is none {
    examples = "such as [db], or with --syntax ssh, a Host or Match line"
    fail Problem { kind: :bad_input, message: "--under has to be one heading line, {examples}" }
  }

  // This is read before the lock is taken, so that a slow pipe holds nobody else up.
  settings = io.read_stdin()
  make_change(path, :set(header, settings), options.write)
}

fn rename(path: Path, from: Name, to: Name, options: RenameOptions) {
  if from == to {
    fail Problem { kind: :bad_input, message: "OLD and NEW are both {from}" }
  }

  write = WriteOptions { force: false, dry_run: options.dry_run, wait: options.wait }
  make_change(path, :rename(from, to), write) catch io.Error(error) {
    // A missing file has nothing to rename, even if there's no folder to lock.
    if error.reason != :missing or not shared_file.is_missing(path) { fail error }
  }
}

fn make_change(path: Path, change: Change, options: WriteOptions) {
  claim if options.dry_run { shared_file.update never called }

  // What's saved is this change, made to the version that it replaces, with no more permission than
  // was given. So all that `changes.apply` claims is true of it.
  claim before swap.replace_if_unchanged(_, _, seen, saved) {
    last changes.apply(contents, made, force) returned written
      and contents == (seen?.bytes else [])
      and made == change
      and force == options.force
      and saved == written
  }

  outcome = if options.dry_run {
    shared_file.preview(path, contents => changes.apply(contents, change, options.force))
  } else {
    shared_file.update(
      path,
      options.wait,
      contents => changes.apply(contents, change, options.force),
    )
  }

  if outcome.after == outcome.before { return }
  hunks = diff.unified(outcome.before, outcome.after, 3)
  heading = system.raw_name_bytes("--- {path.display()}\n+++ {path.display()}\n")
  io.write_stdout(heading + hunks) catch e {
    state = if options.dry_run { "wasn't changed" } else { "was changed" }
    fail Problem { kind: :output_lost, message: "the file {state}, but the diff was lost: {e}" }
  }
}

fn show(path: Path, name: Name) {
  current = document.parse(shared_file.read(path))
  at = current.find(name)
    else fail Problem { kind: :no_such_section, message: "there's no section {name}" }

  io.write_stdout(current.sections[at].section.body().flat_map(line => concat([line, "\n"])))
}

fn list(path: Path) {
  var listing = ""
  for placed in document.parse(shared_file.read(path)).sections {
    note = if placed.section.is_edited() { " (edited by hand)" } else { "" }
    listing.add("{placed.section.header.name}{note}\n")
  }

  io.write_stdout(listing)
}

fn check(path: Path) {
  // It only passes if the audit of the file that it read found nothing.
  claim if succeeds {
    last shared_file.read(read_path) returned contents
      and read_path == path
      and last audit.problems(audited) returned problems
      and document.parse(contents) returns parsed
      and audited == parsed
      and problems.is_empty()
  }

  shared_file.fail_if_set_aside(path)
  found = audit.problems(document.parse(shared_file.read(path)))
  first = found.first() else return
  fail Problem { kind: first.kind, message: found.map(item => item.message).join("\nsections: ") }
}

fn run(command: Command) {
  // A file is only changed by the command for that, with the name and the permission that it gave.
  claim before make_change(_, change, write) {
    match command {
      :set(_, name, options) =>
        write == options.write and change is :set(header, _) and header.name == name
      :remove(_, name, options) => write == options and change == :remove(name)
      :rename(_, from, to, options) =>
        write.dry_run == options.dry_run and not write.force and change == :rename(from, to)
      else => false
    }
  }

  match command {
    :set(file, name, options) => set(file.path(), name, options)
    :remove(file, name, options) => make_change(file.path(), :remove(name), options)
    :rename(file, from, to, options) => rename(file.path(), from, to, options)
    :show(file, name) => show(file.path(), name)
    :list(file) => list(file.path())
    :check(file) => check(file.path())
  }
}

fn main() -> u8 {
  command = cli.read<Command>("sections") catch e { return cli.report(e) }
  run(command) catch e {
    failure = match e {
      Problem(known) => known
      Damage(damage) => Problem { kind: :damaged, message: damage.message() }
      io.Error(error) => Problem { kind: :io_failed, message: error.unquoted() }
    }

    io.print_error("sections: {failure.message}")
    return failure.kind.exit_code
  }

  0
}
