// Markers that are damaged or can't be read, and sections that were edited or commented out.
import server/scenarios { CommandResult, read_file, run_command }
import ../helpers { commented_out, written, written_as }
import ../main { refused, with_conf }
import ../section { Header }

const utf16_message = "line 1: the file is UTF-16, which can't hold sections"

test "damaged markers stop every change, even with --force" with scenarios {
  (contents, message) = each(
    ("# END managed-section\n", "line 1: a marker has no valid section name"),
    ("# END managed-section a\n", "line 1: section a has no BEGIN marker"),
    (written("a", "").repeat(2), "line 3: section a appears a second time"),
  )

  with_conf(contents, () => {
    expect run_command(each("set conf b --force", "remove conf a --force")) == refused(6, message)
    expect read_file("conf") == contents
  })
}

test "a byte order mark before a marker is no damage, and stays first" with scenarios {
  web = written("web", "port = 80")
  with_conf("\u{feff}{web}user = www\n", () => {
    expect run_command("list conf") == CommandResult { stdout: "web\n" }
    expect run_command("show conf web") == CommandResult { stdout: "port = 80\n" }
    expect run_command("check conf") == CommandResult {}

    removed = "-\u{feff}{web.replace("\n", "\n-")}user = www\n"
    expect run_command("remove conf web") == CommandResult {
      stdout: "--- conf\n+++ conf\n@@ -1,4 +1 @@\n{removed}+\u{feff}user = www\n",
    }

    expect read_file("conf") == "\u{feff}user = www\n"
  })
}

test "every command refuses UTF-16 of either byte order, whatever follows" with scenarios {
  mark: [u8; 2] = each([0xff, 0xfe], [0xfe, 0xff])
  rest = each("", "a\0\n\0", "\n{written("a", "")}", "\n# END managed-section a\n")
  (contents, input) = (concat([mark, rest]), each("", "x = 1"))
  with_conf(contents, () => {
    for command in ["set conf a", "remove conf a"] {
      for option in ["", "--force", "--dry-run"] {
        expect run_command("{command} {option}", input: input) == refused(6, utf16_message)
      }
    }

    for command in ["rename conf a b", "show conf a", "list conf", "check conf"] {
      expect run_command(command) == refused(6, utf16_message)
    }

    expect scenarios.read_file_bytes("conf") == contents
  })
}

test "a refusal shows the hand edit that would be lost" with scenarios {
  edited = written("web", "port = 80").replace("port = 80", "port = 81")
  with_conf(edited, () => {
    refusal = run_command("set conf web", input: "port = 80")
    expect refusal.exit_code == 3 and refusal.stderr.contains("\n-port = 81\n+port = 80\n")
    expect run_command("remove conf web").exit_code == 3
    expect run_command("set conf web --dry-run").exit_code == 3
    expect read_file("conf") == edited

    expect run_command("set conf web --force", input: "port = 80").exit_code == 0
    expect read_file("conf") == written("web", "port = 80")
  })
}

test "a section that was commented out only comes back with permission" with scenarios {
  off = commented_out(written("web", "debug = on"))
  with_conf(off, () => {
    expect run_command("set conf web {each("", "--dry-run")}", input: "debug = on\n")
      == refused(3, "section web was commented out by hand. With --force, it would be added again.")
    for command in ["check conf", "list conf", "remove conf web"] {
      expect run_command(command) == CommandResult {}
    }

    expect run_command("show conf web").exit_code == 8
    expect read_file("conf") == off

    expect run_command("set conf web --force", input: "debug = on\n").exit_code == 0
    expect read_file("conf") == off + written("web", "debug = on")
    expect run_command("set conf web", input: "debug = off\n").exit_code == 0
  })
}

test "check reports every hand edit and clash" with scenarios {
  edited = written("web", "port = 80").replace("port = 80", "port = 81")
  with_conf("port = 80\n{edited}", () => {
    clash = `port is set to "80" by the text outside the sections, and to "81" by section web`
    expect run_command("check conf")
      == refused(3, "section web was edited by hand\nsections: {clash}")
    expect run_command("set conf web --force", input: "port = 80").exit_code == 0
    expect run_command("check conf") == CommandResult {}
  })
}

test "a section that was edited by hand is listed and shown as it now stands" with scenarios {
  web = written_as(Header { name: "web", after: ["base"] }, "port = 80")
  contents = "user = www\n{written("base", "threads = 4")}{web.replace("port = 80", "port = 81")}"
  with_conf(contents, () => {
    expect run_command("list conf") == CommandResult { stdout: "base\nweb (edited by hand)\n" }
    refusal = run_command("set conf web --after base", input: "port = 80\n")
    expect refusal.exit_code == 3 and refusal.stderr.contains("edited")
    expect run_command("show conf web") == CommandResult { stdout: "port = 81\n" }
    expect read_file("conf") == contents
  })
}

test "a section that's cut short isn't removed, even with --force" with scenarios {
  contents = "user = www\n# BEGIN managed-section web sum=fd426b17ac80d3e2\nport = 80\n"
  with_conf(contents, () => {
    expect run_command("remove conf web --force")
      == refused(6, "line 2: section web has no END marker")
    expect read_file("conf") == contents
  })
}
