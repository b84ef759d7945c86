// The command line: reads the arguments, runs one command and reports how it went.
import cli
import io
import ./document { Damage }
import ./problem { Problem }
import ./section { Name }

// Maintains marked sections of a configuration file that several installers share.
type Command =
  | show(file: cli.File, name: Name)  // print a section's settings
  | list(file: cli.File)  // list the sections in order, and say which were edited by hand

Command is cli.Cli

fn show(path: Path, name: Name) {
  current = document.parse(io.read(path))
  at = current.find(name)
    else fail Problem { kind: :no_such_section, message: "there's no section {name}" }

  io.write_stdout(current.sections[at].section.body().flat_map(line => concat([line, "\n"])))
}

fn list(path: Path) {
  var listing = ""
  for placed in document.parse(io.read(path)).sections {
    note = if placed.section.is_edited() { " (edited by hand)" } else { "" }
    listing.add("{placed.section.header.name}{note}\n")
  }

  io.write_stdout(listing)
}

fn run(command: Command) {
  match command {
    :show(file, name) => show(file.path(), name)
    :list(file) => list(file.path())
  }
}

fn main() -> u8 {
  command = cli.read<Command>("sections") catch e { return cli.report(e) }
  run(command) catch e {
    failure = match e {
      Problem(known) => known
      Damage(damage) => Problem { kind: :damaged, message: damage.message() }
      io.Error(error) => Problem { kind: :io_failed, message: error.unquoted() }
    }

    io.print_error("sections: {failure.message}")
    return failure.kind.exit_code
  }

  0
}
