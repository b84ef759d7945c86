// These tests run the real main on a simulated machine.
import server/scenarios { CommandResult, run_command }
import ./helpers { written }

// Runs a test's commands on a machine where the file "conf" has these contents.
fn with_conf(contents: Str, scene: fn()) {
  scenarios.run(main, autostart: false, files: [("conf", contents)], scene)
}

fn refused(exit_code: Int, message: Str) -> CommandResult {
  CommandResult { exit_code, stderr: "sections: {message}\n" }
}

test "list and show read the sections" with scenarios {
  edited = written("db", "pool = 4").replace("pool = 4", "pool = 9")
  with_conf("top\n{written("web", "port = 80\nroot = /srv")}{edited}", () => {
    expect run_command("list conf") == CommandResult { stdout: "web\ndb (edited by hand)\n" }
    expect run_command("show conf web") == CommandResult { stdout: "port = 80\nroot = /srv\n" }
    expect run_command("show conf mail") == refused(8, "there's no section mail")
  })
}

test "a missing file, damaged markers and a bad name each have an exit code" with scenarios {
  with_conf("top\n# BEGIN managed-section a\n", () => {
    expect run_command("list other") == refused(1, "other: no such file or folder")
    expect run_command("list conf") == refused(6, "line 2: section a has no END marker")
    expect run_command("show conf 'a b'").exit_code == 2
    expect run_command("--help").stdout.contains("usage")
  })
}
