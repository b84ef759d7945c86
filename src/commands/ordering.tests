// Requests to come before or after another section.
import server/scenarios { CommandResult, read_file, run_command, write_file }
import ../helpers { written, written_as }
import ../main { refused, with_conf }
import ../section { Header }

test "a request is remembered, and a contradiction leaves the file untouched" with scenarios {
  with_conf("top\n", () => {
    expect run_command("set conf app --after base").exit_code == 0
    expect run_command("set conf base").exit_code == 0
    expect run_command("set conf db --before app --after base").exit_code == 0
    expect run_command("list conf").stdout == "base\ndb\napp\n"

    contents = read_file("conf")
    requests = "  db asks to come after base\n  base asks to come after db"
    expect run_command("set conf base --after db --force")
      == refused(5, "the ordering requests contradict each other:\n{requests}")
    expect read_file("conf") == contents
  })
}

test "check notices a section that was moved by hand, and the next set puts it back"
    with scenarios {
  with_conf("", () => {
    expect run_command("check conf") == CommandResult {}
    expect run_command("set conf b --after a").exit_code == 0
    write_file("conf", ((read_file("conf") else "").bytes) + written("a", ""))
    expect run_command("check conf") == refused(5, "section a should come before b")
    expect run_command("set conf c").exit_code == 0
    expect run_command("list conf").stdout == "a\nb\nc\n"
  })
}

test "check counts requests about a section that isn't installed" with scenarios {
  a = written_as(Header { name: "a", before: ["x"] }, "")
  b = written_as(Header { name: "b", after: ["x"] }, "")
  with_conf(b + a, () => {
    expect run_command("check conf") == refused(5, "section a should come before b")
    expect run_command("set conf c").exit_code == 0
    expect read_file("conf") == a + b + written("c", "")
    expect run_command("check conf") == CommandResult {}
  })
}

test "check reports requests that contradict each other" with scenarios {
  with_conf(written_as(Header { name: "a", before: ["x"], after: ["x"] }, ""), () => {
    requests = "  a asks to come after x\n  a asks to come before x"
    expect run_command("check conf")
      == refused(5, "the ordering requests contradict each other:\n{requests}")
  })
}

test "only a section's own set lifts it above a line that it overrides" with scenarios {
  (a, b) = (written("a", "a=1"), Header { name: "b", shared_keys: ["port".bytes] })
  contents = "{a}port=80\n{written_as(b, "port=81")}"
  with_conf(contents, () => {
    harm = "this would lift section b above an outside line that sets port differently"
    expect run_command("set conf c --after b --before a {each("", "--force")}", input: "c=1\n")
      == refused(4, "{harm}, which only that section's own set may do")
    expect read_file("conf") == contents

    expect run_command("set conf b --share port --before a", input: "port=81\n").exit_code == 0
    expect read_file("conf") == "{written_as(Header { ..b, before: ["a"] }, "port=81")}{a}port=80\n"
  })
}

test "requests on either side of an absent section order two others, and bind it" with scenarios {
  ui = written_as(Header { name: "ui", comment: "--", after: ["core"] }, `theme = "dark"`)
  paths = written_as(Header { name: "paths", comment: "--", before: ["core"] }, `root = "/srv"`)
  with_conf("-- site\n{ui}debug = false", () => {
    hunk = " -- site\n+{paths.lines().join("\n+")}\n {ui.lines().join("\n ")}\n"
    expect run_command("set conf paths --before core --comment=--", input: "root = \"/srv\"\n")
      == CommandResult { stdout: "--- conf\n+++ conf\n@@ -1,4 +1,7 @@\n{hunk}" }

    refusal = run_command("set conf core --after ui --comment=-- --force", input: "cache = 1\n")
    expect refusal.exit_code == 5 and refusal.stderr.contains("contradict")
    expect read_file("conf") == "-- site\n{paths}{ui}debug = false"
  })
}
