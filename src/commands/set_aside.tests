// An edit that raced with an update and couldn't be put back, so that it's left in a hidden file.
import codec
import file_details
import io
import sha256
import sim
import tasks
import server/scenarios {
  CommandResult, main_host, read_file, run_command, set_disk_fault, start_command, write_file,
}
import ../helpers { written }
import ../main { with_conf, with_files }
import ./editor_helpers { edit_by_hand, hidden_files, most_file_operations, run_with_editor }

// What an update of a.conf leaves if it can't put back a save that it swapped out.
const spare_of_a = ".sections-1c95593e6856eeca-spare-9e26bf369911c45c-a4993af99b85f475"

type Leftover = draft | old_version | new_version | edited | open_for_writing | folder

test "a save survives even if the disk fails before the update can put it back" with scenarios {
  set_time_limit(120s)
  changes_left = each(0..4)
  with_conf("top\n", () => {
    _ = run_with_editor("set conf a", "x = 1", () => {
      edit_by_hand(:by_rename, "top", "TOP")
      set_disk_fault(:error_after(changes_left), optional: true)
    }) else return

    set_disk_fault(:ok)
    left = hidden_files()
    reports = ["check conf", "set conf a --dry-run"].map(command => run_command(command))
    expect hidden_files() == left

    rerun = run_command("set conf a", input: "x = 1")
    expect reports.all(
      report => (report.exit_code, report.stderr) == (rerun.exit_code, rerun.stderr)
    )
    if hidden_files() is [spare] {
      expect rerun.exit_code == 10 and rerun.stderr.contains(spare)
      expect read_file(spare) == "TOP\n"
    } else {
      expect rerun.exit_code == 0
      expect read_file("conf") == "TOP\n{written("a", "x = 1")}"
    }
  })
}

test "check and a dry run report an edit that was set aside" with scenarios {
  files: List<(Str, [u8])> = [
    ("a.conf", "x = 1\n{written("web", "y = 1")}"),
    (spare_of_a, "x = 2\n"),
  ]
  with_files(files, () => {
    report = run_command(each("check a.conf", "set a.conf b --dry-run"))
    expect report.exit_code == 10 and report.stderr.contains(spare_of_a)
    expect read_file(spare_of_a) == "x = 2\n"
  })
}

test "check and a dry run judge what's left beside a file as a real change does" with scenarios {
  set_time_limit(120s)
  leftover = each(Leftover.all)
  contents =
    each(some("top\n"), "# END managed-section a\n", "x = 1\n{written("a", "x = 2")}", none)
  digest = codec.hex(sha256.sha256("left")[..8])
  name = ".sections-1c95593e6856eeca-" + match leftover {
    :draft => "draft"
    :new_version => "spare-0-{digest}"
    else => "spare-{digest}-0"
  }

  with_conf("", () => {
    if contents is some(text) { write_file("a.conf", text) }
    _writer = main_host().run_function(() => {
      io.make_folders("links")
      file_details.make_symlink("../a.conf", "links/conf")
      if leftover == :folder { io.make_folders("./{name}") } else { io.save("./{name}", "left") }
      if leftover == :edited { io.append_lines("./{name}", "more\n") }
      if leftover == :open_for_writing { some(io.open_to_write("./{name}")) } else { none }
    })

    path = each("a.conf", "links/conf")
    change = each("set {path} b", "remove {path} a")
    changes_before = main_host().edit_disk(disk => disk.changes_tried)
    (checked, dry) = (run_command("check {path}"), run_command("{change} --dry-run"))
    expect main_host().edit_disk(disk => disk.changes_tried) == changes_before
    expect hidden_files() == [name] and run_command("check conf") == CommandResult {}

    real = run_command(change)
    expect (real.exit_code == 10) == (leftover is :edited | :open_for_writing | :folder)
    expect dry == real
    expect if real.exit_code == 10 { checked == real } else { checked.exit_code != 10 }
  })
}

test "an update that's running, or was killed, isn't an edit that was set aside" with scenarios {
  set_time_limit(120s)
  (operation, is_killed) = (each(1..=most_file_operations), each(false, true))
  with_conf("top\n", () => {
    _ = sim.pause_at_file_operation(
      operation,
      1m,
      () => run_command("set conf a"),
      caller => {
        if is_killed { sim.kill(caller) }
        started = Clock.monotonic()
        expect run_command("check conf") == CommandResult {}
        expect run_command("remove conf b --dry-run") == CommandResult {}
        expect Clock.monotonic() - started < 1s
      },
    )
  })
}

test "a save that an update is about to put back isn't set aside, but one that stays is"
    with scenarios {
  (is_put_back, command) = (each(true, false), each("check a.conf", "remove a.conf b --dry-run"))
  with_files([("a.conf", ""), (spare_of_a, "x = 2\n")], () => {
    _lock = main_host().run_function(() => io.lock("./"))
    process = start_command(command)
    _ = tasks.sleep(1s)
    if is_put_back {
      main_host().run_function(() => io.rename("./{spare_of_a}", "a.conf"))
    }

    expect process.wait_for_exit(1m) == if is_put_back { 0 } else { 10 }
  })
}

test "check and a dry run only need to read the file" with scenarios {
  mode = each(0o555, 0o111)
  with_files([("etc/conf", "top\n")], () => {
    main_host().run_function(() => file_details.chmod("etc", mode))
    expect run_command("check etc/conf") == CommandResult {}
    expect run_command("set {each("etc", "nowhere")}/conf a --dry-run").exit_code == 0
  })
}

test "check doesn't pass over a hidden version that it can't read" with scenarios {
  with_files([("a.conf", ""), (spare_of_a, "x = 2\n")], () => {
    main_host().run_function(() => file_details.chmod("./{spare_of_a}", 0o200))
    report = run_command("check a.conf")
    expect report.exit_code == 1 and report.stderr.contains(spare_of_a)
  })
}
