// These tests run the real main on a simulated machine. The basics are here, with the helpers that
// start the machine, and each other topic has a file in commands/.
import file_details
import server/scenarios { CommandResult, main_host, read_file, run_command, start_command }
import ./helpers { written }

// Runs a test's commands on a machine that has these files.
pub fn with_files(files: [(Str, [u8])], scene: fn()) {
  scenarios.run(main, autostart: false, files: files, scene)
}

// The same, where the file "conf" has these contents.
pub fn with_conf(contents: [u8], scene: fn()) { with_files([("conf", contents)], scene) }

pub fn refused(exit_code: Int, message: Str) -> CommandResult {
  CommandResult { exit_code, stderr: "sections: {message}\n" }
}

test "list and show read the sections" with scenarios {
  edited = written("db", "pool = 4").replace("pool = 4", "pool = 9")
  with_conf("top\n{written("web", "port = 80\nroot = /srv")}{edited}", () => {
    expect run_command("list conf") == CommandResult { stdout: "web\ndb (edited by hand)\n" }
    expect run_command("show conf web") == CommandResult { stdout: "port = 80\nroot = /srv\n" }
    expect run_command("show conf mail") == refused(8, "there's no section mail")
  })
}

test "a missing file, damaged markers and a bad name each have an exit code" with scenarios {
  with_conf("top\n# BEGIN managed-section a\n", () => {
    expect run_command("list other") == refused(1, "other: no such file or folder")
    expect run_command("list conf") == refused(6, "line 2: section a has no END marker")
    expect run_command("show conf 'a b'").exit_code == 2
    expect run_command("--help").stdout.contains("usage")
  })
}

test "set and remove print the change that they make" with scenarios {
  with_conf("top\n", () => {
    lines = written("web", "port = 80").lines().map(line => "{line}\n")
    added = "--- conf\n+++ conf\n@@ -1 +1,4 @@\n top\n+{lines.join("+")}"
    expect run_command("set conf web --dry-run", input: "port = 80")
      == CommandResult { stdout: added }
    expect read_file("conf") == "top\n"

    expect run_command("set conf web", input: "port = 80") == CommandResult { stdout: added }
    expect read_file("conf") == "top\n{lines.join("")}"
    expect run_command("set conf web", input: "port = 80") == CommandResult {}

    removed = "--- conf\n+++ conf\n@@ -1,4 +1 @@\n top\n-{lines.join("-")}"
    expect run_command("remove conf web") == CommandResult { stdout: removed }
    expect read_file("conf") == "top\n"
  })
}

test "a file keeps its setgid bit" with scenarios {
  with_conf("top\n", () => {
    main_host().run_function(() => file_details.chmod("conf", 0o2750))
    expect run_command("set conf a").exit_code == 0
    expect main_host().run_function(() => file_details.metadata("conf", false)?.mode) == 0o2750
  })
}

test "set creates a missing file, and remove doesn't" with scenarios {
  with_conf("", () => {
    expect run_command("remove new web") == CommandResult {}
    expect run_command("set new web --dry-run").stdout.contains("+# END managed-section web")
    expect read_file("new") is none
    expect run_command("set new web --comment ';'", input: "port = 80").exit_code == 0
    expect read_file("new") is some(text) and text.starts_with("; BEGIN managed-section web ")
  })
}

test "a diff that can't be printed isn't mistaken for a change that wasn't made" with scenarios {
  with_conf(written("web", ""), () => {
    process = start_command("remove conf web")
    process.close_output()
    expect process.wait_for_exit(1m) == 9
    expect read_file("conf") == ""
  })
}
