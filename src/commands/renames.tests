// What `rename` changes, and when it's refused.
import server/scenarios { CommandResult, read_file, run_command, write_file }
import ../helpers { commented_out, written, written_as }
import ../main { refused, with_conf }
import ../section { Header }

test "rename changes just the markers, and leaves nothing for a repeat or a set" with scenarios {
  requests = "before=tls share=pool under=%5Bdb%5D"
  was = "# BEGIN managed-section pg14 {requests} sum=1cc3324d95827f42\n"
  now = "# BEGIN managed-section postgres {requests} sum=daa570331d7a1484\n"
  top = "[db]\nhost = \"a\"\n"
  bottom = "\n[web]\nport = 80\n{written("tls", "cert = \"c.pem\"")}"
  with_conf("{top}{was}pool = 5\n# END managed-section pg14\n{bottom}", () => {
    ends = "-# END managed-section pg14\n+# END managed-section postgres\n"
    hunk = " [db]\n host = \"a\"\n-{was}+{now} pool = 5\n{ends} \n [web]\n port = 80\n"
    expect run_command("rename conf pg14 postgres")
      == CommandResult { stdout: "--- conf\n+++ conf\n@@ -1,8 +1,8 @@\n{hunk}" }
    expect run_command("show conf postgres") == CommandResult { stdout: "pool = 5\n" }
    expect run_command("show conf pg14").exit_code == 8

    expect run_command("rename conf pg14 postgres") == CommandResult {}
    usual = "set conf postgres --before tls --share pool --under [db]"
    expect run_command(usual, input: "pool = 5\n") == CommandResult {}
    expect run_command("rename conf postgres tls")
      == refused(4, "sections postgres and tls are both installed")
    expect read_file("conf") == "{top}{now}pool = 5\n# END managed-section postgres\n{bottom}"
  })
}

test "rename keeps a heading that another section relies on, and its requests" with scenarios {
  was = "; BEGIN managed-section mta sum=642a4c213f99df74\r\n"
  now = "; BEGIN managed-section postfix sum=9f54a0f96cf74249\r\n"
  spam = [
    "; BEGIN managed-section spam after=mta under=%5Bmail%5D sum=b59f4a139dfb8f8f\r\n",
    "filter = on\r\n",
    "; END managed-section spam\r\n",
  ]

  body = "[mail]\r\nrelay = m\r\n"
  with_conf("; mail\r\n{was}{body}; END managed-section mta\r\n{spam.join("")}", () => {
    ends = "-; END managed-section mta\r\n+; END managed-section postfix\r\n"
    hunk = " ; mail\r\n-{was}+{now} [mail]\r\n relay = m\r\n{ends} {spam.join(" ")}"
    printed = CommandResult { stdout: "--- conf\n+++ conf\n@@ -1,8 +1,8 @@\n{hunk}" }
    expect run_command("rename conf mta postfix --dry-run") == printed
    expect run_command("list conf") == CommandResult { stdout: "mta\nspam\n" }

    expect run_command("rename conf mta postfix") == printed
    expect read_file("conf")
      == "; mail\r\n{now}{body}; END managed-section postfix\r\n{spam.join("")}"
  })
}

test "rename has nothing to do without the section, the file or its folder" with scenarios {
  with_conf("top", () => {
    path = each("conf", "missing.conf", "nowhere/conf")
    expect run_command("rename {path} mta postfix {each("", "--dry-run")}") == CommandResult {}
    expect read_file("conf") == "top"
    expect read_file("missing.conf") is none and read_file("nowhere/conf") is none
  })
}

test "rename takes two different names, and no --force" with scenarios {
  with_conf(written("postgres", ""), () => {
    for names in ["postgres postgres", "x x", "postgres 'a b'", "'' a", "a", "postgres a --force"] {
      expect run_command("rename conf {names}").exit_code == 2
      expect run_command("rename missing {names}").exit_code == 2
    }

    expect read_file("conf") == written("postgres", "")
    expect run_command("--help").stdout.contains("rename FILE OLD NEW")
  })
}

test "rename doesn't hide a hand edit behind a fresh checksum" with scenarios {
  (part, by) = each(("x = 1", "x = 2"), (" sum=", " mine sum="))
  edited = written("a", "x = 1").replace(part, by)
  with_conf(edited + written("b", ""), () => {
    advice = "Undo the edit first, or set or remove a with --force."
    expect run_command("rename conf a new {each("", "--dry-run")}")
      == refused(3, "section a was edited by hand. {advice}")
    expect run_command("rename conf a b").exit_code == 4
    expect run_command("rename conf b new").exit_code == 0
    expect read_file("conf") == edited + written("new", "")
  })
}

test "a section that was commented out doesn't come back under a new name" with scenarios {
  off = commented_out(written("a", "debug = on"))
  with_conf(off, () => {
    advice = "To turn it on under its new name, set b with --force."
    expect run_command("rename conf a b {each("", "--dry-run")}")
      == refused(3, "section a was commented out by hand. {advice}")
    expect read_file("conf") == off

    // The commented lines outlast the permission, and hold nothing up after it.
    expect run_command("set conf {each("a", "b")} --force").exit_code == 0
    expect run_command("rename conf a b").exit_code == 0
    expect run_command("rename conf a b") == CommandResult {}
    expect read_file("conf") == off + written("b", "")

    write_file("conf", off + commented_out(written("b", "")))
    expect run_command("rename conf a b") == CommandResult {}
    expect run_command("set conf b").exit_code == 3
  })
}

test "rename doesn't bring back a name that was commented out" with scenarios {
  contents = written("a", "") + commented_out(written("b", ""))
  with_conf(contents, () => {
    advice = "To turn it on, remove a, and set b with --force."
    expect run_command("rename conf a b")
      == refused(3, "section b was commented out by hand. {advice}")
    expect run_command("rename conf absent b") == CommandResult {}
    expect read_file("conf") == contents
  })
}

test "rename is refused until the section is where its new name has to be" with scenarios {
  (first, last) = (Header { name: "a", after: ["top"] }, Header { name: "z", before: ["end"] })
  contents = written_as(first, "") + written("old", "") + written_as(last, "")
  with_conf(contents, () => {
    expect run_command("rename conf old top")
      == refused(5, "section top should come before a, but a rename moves nothing")
    expect run_command("rename conf old end")
      == refused(5, "section z should come before end, but a rename moves nothing")
    expect read_file("conf") == contents

    expect run_command("set conf old --before a").exit_code == 0
    expect run_command("rename conf old top").exit_code == 0
    expect run_command("check conf") == CommandResult {}
  })
}

test "rename makes no contradiction, but isn't held up by a move made by hand" with scenarios {
  contents = written_as(Header { name: "a", before: ["loop"] }, "")
    + written_as(Header { name: "old", before: ["a", "itself"] }, "")
  with_conf(contents, () => {
    refusal = run_command("rename conf old {each("loop", "itself")}")
    expect refusal.exit_code == 5 and refusal.stderr.contains("contradict each other")
    expect read_file("conf") == contents

    expect run_command("rename conf old new").exit_code == 0
    expect run_command("check conf") == refused(5, "section new should come before a")
  })
}
