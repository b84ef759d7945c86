// These tests run the real main on a simulated machine, and so do those in commands/.
import file_details
import server/scenarios {
  CommandResult, main_host, read_file, run_command, start_command, write_file,
}
import ./helpers { commented_out, written, written_as }

// Runs a test's commands on a machine that has these files.
pub fn with_files(files: [(Str, [u8])], scene: fn()) {
  scenarios.run(main, autostart: false, files: files, scene)
}

// The same, where the file "conf" has these contents.
pub fn with_conf(contents: [u8], scene: fn()) { with_files([("conf", contents)], scene) }

pub fn refused(exit_code: Int, message: Str) -> CommandResult {
  CommandResult { exit_code, stderr: "sections: {message}\n" }
}

test "list and show read the sections" with scenarios {
  edited = written("db", "pool = 4").replace("pool = 4", "pool = 9")
  with_conf("top\n{written("web", "port = 80\nroot = /srv")}{edited}", () => {
    expect run_command("list conf") == CommandResult { stdout: "web\ndb (edited by hand)\n" }
    expect run_command("show conf web") == CommandResult { stdout: "port = 80\nroot = /srv\n" }
    expect run_command("show conf mail") == refused(8, "there's no section mail")
  })
}

test "a missing file, damaged markers and a bad name each have an exit code" with scenarios {
  with_conf("top\n# BEGIN managed-section a\n", () => {
    expect run_command("list other") == refused(1, "other: no such file or folder")
    expect run_command("list conf") == refused(6, "line 2: section a has no END marker")
    expect run_command("show conf 'a b'").exit_code == 2
    expect run_command("--help").stdout.contains("usage")
  })
}

test "damaged markers stop every change, even with --force" with scenarios {
  (contents, message) = each(
    ("# END managed-section\n", "line 1: a marker has no valid section name"),
    ("# END managed-section a\n", "line 1: section a has no BEGIN marker"),
    (written("a", "").repeat(2), "line 3: section a appears a second time"),
  )

  with_conf(contents, () => {
    expect run_command(each("set conf b --force", "remove conf a --force")) == refused(6, message)
    expect read_file("conf") == contents
  })
}

test "set and remove print the change that they make" with scenarios {
  with_conf("top\n", () => {
    lines = written("web", "port = 80").lines().map(line => "{line}\n")
    added = "--- conf\n+++ conf\n@@ -1 +1,4 @@\n top\n+{lines.join("+")}"
    expect run_command("set conf web --dry-run", input: "port = 80")
      == CommandResult { stdout: added }
    expect read_file("conf") == "top\n"

    expect run_command("set conf web", input: "port = 80") == CommandResult { stdout: added }
    expect read_file("conf") == "top\n{lines.join("")}"
    expect run_command("set conf web", input: "port = 80") == CommandResult {}

    removed = "--- conf\n+++ conf\n@@ -1,4 +1 @@\n top\n-{lines.join("-")}"
    expect run_command("remove conf web") == CommandResult { stdout: removed }
    expect read_file("conf") == "top\n"
  })
}

test "a byte order mark before a marker is no damage, and stays first" with scenarios {
  web = written("web", "port = 80")
  with_conf("\u{feff}{web}user = www\n", () => {
    expect run_command("list conf") == CommandResult { stdout: "web\n" }
    expect run_command("show conf web") == CommandResult { stdout: "port = 80\n" }
    expect run_command("check conf") == CommandResult {}

    removed = "-\u{feff}{web.replace("\n", "\n-")}user = www\n"
    expect run_command("remove conf web") == CommandResult {
      stdout: "--- conf\n+++ conf\n@@ -1,4 +1 @@\n{removed}+\u{feff}user = www\n",
    }

    expect read_file("conf") == "\u{feff}user = www\n"
  })
}

const utf16_message = "line 1: the file is UTF-16, which can't hold sections"

test "every command refuses UTF-16 of either byte order, whatever follows" with scenarios {
  mark: [u8; 2] = each([0xff, 0xfe], [0xfe, 0xff])
  rest = each("", "a\0\n\0", "\n{written("a", "")}", "\n# END managed-section a\n")
  (contents, input) = (concat([mark, rest]), each("", "x = 1"))
  with_conf(contents, () => {
    for command in ["set conf a", "remove conf a"] {
      for option in ["", "--force", "--dry-run"] {
        expect run_command("{command} {option}", input: input) == refused(6, utf16_message)
      }
    }

    for command in ["rename conf a b", "show conf a", "list conf", "check conf"] {
      expect run_command(command) == refused(6, utf16_message)
    }

    expect scenarios.read_file_bytes("conf") == contents
  })
}

test "a file keeps its setgid bit" with scenarios {
  with_conf("top\n", () => {
    main_host().run_function(() => file_details.chmod("conf", 0o2750))
    expect run_command("set conf a").exit_code == 0
    expect main_host().run_function(() => file_details.metadata("conf", false)?.mode) == 0o2750
  })
}

test "set creates a missing file, and remove doesn't" with scenarios {
  with_conf("", () => {
    expect run_command("remove new web") == CommandResult {}
    expect run_command("set new web --dry-run").stdout.contains("+# END managed-section web")
    expect read_file("new") is none
    expect run_command("set new web --comment ';'", input: "port = 80").exit_code == 0
    expect read_file("new") is some(text) and text.starts_with("; BEGIN managed-section web ")
  })
}

test "a refusal shows the hand edit that would be lost" with scenarios {
  edited = written("web", "port = 80").replace("port = 80", "port = 81")
  with_conf(edited, () => {
    refusal = run_command("set conf web", input: "port = 80")
    expect refusal.exit_code == 3 and refusal.stderr.contains("\n-port = 81\n+port = 80\n")
    expect run_command("remove conf web").exit_code == 3
    expect run_command("set conf web --dry-run").exit_code == 3
    expect read_file("conf") == edited

    expect run_command("set conf web --force", input: "port = 80").exit_code == 0
    expect read_file("conf") == written("web", "port = 80")
  })
}

test "a section that was commented out only comes back with permission" with scenarios {
  off = commented_out(written("web", "debug = on"))
  with_conf(off, () => {
    expect run_command("set conf web {each("", "--dry-run")}", input: "debug = on\n")
      == refused(3, "section web was commented out by hand. With --force, it would be added again.")
    for command in ["check conf", "list conf", "remove conf web"] {
      expect run_command(command) == CommandResult {}
    }

    expect run_command("show conf web").exit_code == 8
    expect read_file("conf") == off

    expect run_command("set conf web --force", input: "debug = on\n").exit_code == 0
    expect read_file("conf") == off + written("web", "debug = on")
    expect run_command("set conf web", input: "debug = off\n").exit_code == 0
  })
}

test "a diff that can't be printed isn't mistaken for a change that wasn't made" with scenarios {
  with_conf(written("web", ""), () => {
    process = start_command("remove conf web")
    process.close_output()
    expect process.wait_for_exit(1m) == 9
    expect read_file("conf") == ""
  })
}

test "a request is remembered, and a contradiction leaves the file untouched" with scenarios {
  with_conf("top\n", () => {
    expect run_command("set conf app --after base").exit_code == 0
    expect run_command("set conf base").exit_code == 0
    expect run_command("set conf db --before app --after base").exit_code == 0
    expect run_command("list conf").stdout == "base\ndb\napp\n"

    contents = read_file("conf")
    requests = "  db asks to come after base\n  base asks to come after db"
    expect run_command("set conf base --after db --force")
      == refused(5, "the ordering requests contradict each other:\n{requests}")
    expect read_file("conf") == contents
  })
}

test "check reports every hand edit and clash" with scenarios {
  edited = written("web", "port = 80").replace("port = 80", "port = 81")
  with_conf("port = 80\n{edited}", () => {
    clash = `port is set to "80" by the text outside the sections, and to "81" by section web`
    expect run_command("check conf")
      == refused(3, "section web was edited by hand\nsections: {clash}")
    expect run_command("set conf web --force", input: "port = 80").exit_code == 0
    expect run_command("check conf") == CommandResult {}
  })
}

test "check notices a section that was moved by hand, and the next set puts it back"
    with scenarios {
  with_conf("", () => {
    expect run_command("check conf") == CommandResult {}
    expect run_command("set conf b --after a").exit_code == 0
    write_file("conf", ((read_file("conf") else "").bytes) + written("a", ""))
    expect run_command("check conf") == refused(5, "section a should come before b")
    expect run_command("set conf c").exit_code == 0
    expect run_command("list conf").stdout == "a\nb\nc\n"
  })
}

test "check counts requests about a section that isn't installed" with scenarios {
  a = written_as(Header { name: "a", before: ["x"] }, "")
  b = written_as(Header { name: "b", after: ["x"] }, "")
  with_conf(b + a, () => {
    expect run_command("check conf") == refused(5, "section a should come before b")
    expect run_command("set conf c").exit_code == 0
    expect read_file("conf") == a + b + written("c", "")
    expect run_command("check conf") == CommandResult {}
  })
}

test "check reports requests that contradict each other" with scenarios {
  with_conf(written_as(Header { name: "a", before: ["x"], after: ["x"] }, ""), () => {
    requests = "  a asks to come after x\n  a asks to come before x"
    expect run_command("check conf")
      == refused(5, "the ordering requests contradict each other:\n{requests}")
  })
}

test "only a section's own set lifts it above a line that it overrides" with scenarios {
  (a, b) = (written("a", "a=1"), Header { name: "b", shared_keys: ["port".bytes] })
  contents = "{a}port=80\n{written_as(b, "port=81")}"
  with_conf(contents, () => {
    harm = "this would lift section b above an outside line that sets port differently"
    expect run_command("set conf c --after b --before a {each("", "--force")}", input: "c=1\n")
      == refused(4, "{harm}, which only that section's own set may do")
    expect read_file("conf") == contents

    expect run_command("set conf b --share port --before a", input: "port=81\n").exit_code == 0
    expect read_file("conf") == "{written_as(Header { ..b, before: ["a"] }, "port=81")}{a}port=80\n"
  })
}

test "rename changes just the markers, and leaves nothing for a repeat or a set" with scenarios {
  requests = "before=tls share=pool under=%5Bdb%5D"
  was = "# BEGIN managed-section pg14 {requests} sum=1cc3324d95827f42\n"
  now = "# BEGIN managed-section postgres {requests} sum=daa570331d7a1484\n"
  top = "[db]\nhost = \"a\"\n"
  bottom = "\n[web]\nport = 80\n{written("tls", "cert = \"c.pem\"")}"
  with_conf("{top}{was}pool = 5\n# END managed-section pg14\n{bottom}", () => {
    ends = "-# END managed-section pg14\n+# END managed-section postgres\n"
    hunk = " [db]\n host = \"a\"\n-{was}+{now} pool = 5\n{ends} \n [web]\n port = 80\n"
    expect run_command("rename conf pg14 postgres")
      == CommandResult { stdout: "--- conf\n+++ conf\n@@ -1,8 +1,8 @@\n{hunk}" }
    expect run_command("show conf postgres") == CommandResult { stdout: "pool = 5\n" }
    expect run_command("show conf pg14").exit_code == 8

    expect run_command("rename conf pg14 postgres") == CommandResult {}
    usual = "set conf postgres --before tls --share pool --under [db]"
    expect run_command(usual, input: "pool = 5\n") == CommandResult {}
    expect run_command("rename conf postgres tls")
      == refused(4, "sections postgres and tls are both installed")
    expect read_file("conf") == "{top}{now}pool = 5\n# END managed-section postgres\n{bottom}"
  })
}

test "rename keeps a heading that another section relies on, and its requests" with scenarios {
  was = "; BEGIN managed-section mta sum=642a4c213f99df74\r\n"
  now = "; BEGIN managed-section postfix sum=9f54a0f96cf74249\r\n"
  spam = [
    "; BEGIN managed-section spam after=mta under=%5Bmail%5D sum=b59f4a139dfb8f8f\r\n",
    "filter = on\r\n",
    "; END managed-section spam\r\n",
  ]

  body = "[mail]\r\nrelay = m\r\n"
  with_conf("; mail\r\n{was}{body}; END managed-section mta\r\n{spam.join("")}", () => {
    ends = "-; END managed-section mta\r\n+; END managed-section postfix\r\n"
    hunk = " ; mail\r\n-{was}+{now} [mail]\r\n relay = m\r\n{ends} {spam.join(" ")}"
    printed = CommandResult { stdout: "--- conf\n+++ conf\n@@ -1,8 +1,8 @@\n{hunk}" }
    expect run_command("rename conf mta postfix --dry-run") == printed
    expect run_command("list conf") == CommandResult { stdout: "mta\nspam\n" }

    expect run_command("rename conf mta postfix") == printed
    expect read_file("conf")
      == "; mail\r\n{now}{body}; END managed-section postfix\r\n{spam.join("")}"
  })
}

test "rename has nothing to do without the section, the file or its folder" with scenarios {
  with_conf("top", () => {
    path = each("conf", "missing.conf", "nowhere/conf")
    expect run_command("rename {path} mta postfix {each("", "--dry-run")}") == CommandResult {}
    expect read_file("conf") == "top"
    expect read_file("missing.conf") is none and read_file("nowhere/conf") is none
  })
}

test "rename takes two different names, and no --force" with scenarios {
  with_conf(written("postgres", ""), () => {
    for names in ["postgres postgres", "x x", "postgres 'a b'", "'' a", "a", "postgres a --force"] {
      expect run_command("rename conf {names}").exit_code == 2
      expect run_command("rename missing {names}").exit_code == 2
    }

    expect read_file("conf") == written("postgres", "")
    expect run_command("--help").stdout.contains("rename FILE OLD NEW")
  })
}

test "rename doesn't hide a hand edit behind a fresh checksum" with scenarios {
  (part, by) = each(("x = 1", "x = 2"), (" sum=", " mine sum="))
  edited = written("a", "x = 1").replace(part, by)
  with_conf(edited + written("b", ""), () => {
    advice = "Undo the edit first, or set or remove a with --force."
    expect run_command("rename conf a new {each("", "--dry-run")}")
      == refused(3, "section a was edited by hand. {advice}")
    expect run_command("rename conf a b").exit_code == 4
    expect run_command("rename conf b new").exit_code == 0
    expect read_file("conf") == edited + written("new", "")
  })
}

test "a section that was commented out doesn't come back under a new name" with scenarios {
  off = commented_out(written("a", "debug = on"))
  with_conf(off, () => {
    advice = "To turn it on under its new name, set b with --force."
    expect run_command("rename conf a b {each("", "--dry-run")}")
      == refused(3, "section a was commented out by hand. {advice}")
    expect read_file("conf") == off

    // The commented lines outlast the permission, and hold nothing up after it.
    expect run_command("set conf {each("a", "b")} --force").exit_code == 0
    expect run_command("rename conf a b").exit_code == 0
    expect run_command("rename conf a b") == CommandResult {}
    expect read_file("conf") == off + written("b", "")

    write_file("conf", off + commented_out(written("b", "")))
    expect run_command("rename conf a b") == CommandResult {}
    expect run_command("set conf b").exit_code == 3
  })
}

test "rename doesn't bring back a name that was commented out" with scenarios {
  contents = written("a", "") + commented_out(written("b", ""))
  with_conf(contents, () => {
    advice = "To turn it on, remove a, and set b with --force."
    expect run_command("rename conf a b")
      == refused(3, "section b was commented out by hand. {advice}")
    expect run_command("rename conf absent b") == CommandResult {}
    expect read_file("conf") == contents
  })
}

test "rename is refused until the section is where its new name has to be" with scenarios {
  (first, last) = (Header { name: "a", after: ["top"] }, Header { name: "z", before: ["end"] })
  contents = written_as(first, "") + written("old", "") + written_as(last, "")
  with_conf(contents, () => {
    expect run_command("rename conf old top")
      == refused(5, "section top should come before a, but a rename moves nothing")
    expect run_command("rename conf old end")
      == refused(5, "section z should come before end, but a rename moves nothing")
    expect read_file("conf") == contents

    expect run_command("set conf old --before a").exit_code == 0
    expect run_command("rename conf old top").exit_code == 0
    expect run_command("check conf") == CommandResult {}
  })
}

test "rename makes no contradiction, but isn't held up by a move made by hand" with scenarios {
  contents = written_as(Header { name: "a", before: ["loop"] }, "")
    + written_as(Header { name: "old", before: ["a", "itself"] }, "")
  with_conf(contents, () => {
    refusal = run_command("rename conf old {each("loop", "itself")}")
    expect refusal.exit_code == 5 and refusal.stderr.contains("contradict each other")
    expect read_file("conf") == contents

    expect run_command("rename conf old new").exit_code == 0
    expect run_command("check conf") == refused(5, "section new should come before a")
  })
}
