// A path that comes to lead somewhere else during an update.
import file_details
import io
import system
import tasks
import server/scenarios { main_host, read_file, start_command }
import ../helpers { written }
import ../main { with_conf, with_files }
import ./editor_helpers { hidden_files, run_with_editor }

// The ways in which the path live/conf can come to lead to another file. At first, live is a link
// to the folder old, and conf is a link to the file beside it.
type Redirection = link_to_sibling | link_to_elsewhere | link_to_file | new_folder | folder_link

fn with_linked_conf(scene: fn()) {
  with_files([("old/v1", "top\n")], () => {
    main_host().run_function(() => {
      io.make_folders("new")
      file_details.make_symlink("v1", "old/conf")
      file_details.make_symlink("old", "live")
    })

    scene()
  })
}

fn relink(at: Path, target: Path) {
  file_details.make_symlink(target, "{at}.new")
  io.rename("{at}.new", at)
}

// Makes live/conf lead to an edited copy of what it holds.
fn redirect(how: Redirection) {
  main_host().run_function(() => {
    edited = io.read_text("live/conf").replace("top", "TOP")
    match how {
      :link_to_sibling => {
        io.save("old/v2", edited)
        relink("old/conf", "v2")
      }
      :link_to_elsewhere => {
        io.save("new/v1", edited)
        relink("old/conf", "../new/v1")
      }
      :link_to_file => {
        io.save("old/v2", edited)
        io.rename("old/v2", "old/conf")
      }
      :new_folder => {
        io.save("new/v1", edited)
        file_details.make_symlink("v1", "new/conf")
        io.rename("old", "older")
        io.rename("new", "old")
      }
      :folder_link => {
        io.save("new/conf", edited)
        relink("live", "new")
      }
    }
  })
}

type Intruder = link | dangling_link | folder | pipe

// Puts something that isn't a regular file in place of "conf".
fn intrude(intruder: Intruder) {
  main_host().run_function(() => {
    if intruder == :link { io.save("v2", io.read_text("conf").replace("top", "TOP")) }
    io.remove("conf")
    match intruder {
      :link | :dangling_link => file_details.make_symlink("v2", "conf")
      :folder => io.make_folders("conf")
      :pipe => file_details.make_pipe("conf", 0o600)
    }
  })
}

fn kind_of_conf() -> system.FileKind? {
  main_host().run_function(() => file_details.metadata("conf", false)?.kind)
}

test "an update that waits for the lock follows a link that's changed meanwhile" with scenarios {
  with_files([("v1", "one\n"), ("v2", "two\n")], () => {
    main_host().run_function(() => file_details.make_symlink("v1", "conf"))
    lock = main_host().run_function(() => io.lock("./"))
    process = start_command("set conf a", piped_input: "")
    _ = tasks.sleep(1s)
    main_host().run_function(() => {
      io.remove("conf")
      file_details.make_symlink("v2", "conf")
    })

    _ = take lock
    expect process.wait_for_exit(1m) == 0
    expect read_file("v2") == "two\n{written("a", "")}"
    expect read_file("v1") == "one\n"
  })
}

test "an update ends up in the file that its path leads to, whenever that changes" with scenarios {
  set_time_limit(120s)
  how = each(Redirection.all)
  with_linked_conf(() => {
    outcome = run_with_editor("set live/conf a", "x = 1", () => redirect(how)) else return
    expect outcome.exit_code == 0
    expect main_host().run_function(() => io.read_text("live/conf"))
      == "TOP\n{written("a", "x = 1")}"
  })
}

test "a link that takes the file's place during an update stays there" with scenarios {
  with_conf("top\n", () => {
    _ = run_with_editor("set conf a", "x = 1", () => {
      main_host().run_function(() => relink("conf", "v2"))
    }) else return

    expect hidden_files() == []
    expect main_host().run_function(() => file_details.link_target("conf")) == "v2".bytes
  })
}

test "whatever takes the file's place at any moment stays, and a link is followed" with scenarios {
  set_time_limit(120s)
  intruder = each(Intruder.all)
  with_conf("top\n", () => {
    outcome = run_with_editor("set conf a", "x = 1", () => intrude(intruder)) else return
    expect hidden_files() == []
    match intruder {
      :link => expect kind_of_conf() == :link and read_file("v2") == "TOP\n{written("a", "x = 1")}"
      :dangling_link => expect kind_of_conf() == :link
      :folder => expect kind_of_conf() == :folder
      :pipe => expect kind_of_conf() == :pipe
    }

    // A folder or a pipe is refused, unless the update was finished first.
    expect outcome.exit_code == 0 or (outcome.exit_code == 1 and intruder is :folder | :pipe)
  })
}
