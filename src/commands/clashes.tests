// Two owners who set one key differently, and keys that are shared.
import server/scenarios { CommandResult, read_file, run_command, write_file }
import ../helpers { written, written_as, written_as_ssh }
import ../main { refused, with_conf }
import ../section { Header }

test "a clash names the owner who already sets the key" with scenarios {
  contents = "user = root\n{written("web", "port = 80")}"
  with_conf(contents, () => {
    lines = [
      "section api has clashing settings:",
      `  the text outside the sections already sets user to "root", not "api"`,
      `  section web already sets port to "80", not "81"`,
      "If a key is meant to be repeated or overridden, pass --share KEY.",
    ]

    expect run_command("set conf api", input: "port = 81\nuser = api")
      == refused(4, lines.join("\n"))
    expect read_file("conf") == contents
  })
}

test "a key that begins with a digit clashes like any other" with scenarios {
  key = each("mfa", "2fa")
  with_conf("[a]\n{key}:on\n", () => {
    refusal = run_command("set conf x", input: "{key}:off\n")
    expect refusal.exit_code == 4 and refusal.stderr.contains("already sets [a] {key} to \"on\"")
  })
}

test "a clash under a heading in double brackets prints all of them" with scenarios {
  with_conf(written("a", "[[s]]\nsize = 1"), () => {
    refusal = run_command("set conf b", input: "[[s]]\nsize = 2\n")
    expect refusal.exit_code == 4 and refusal.stderr.contains("a already sets [[s]] size to")
  })
}

test "a key is shared for as long as the section that shares it sets it" with scenarios {
  with_conf("", () => {
    expect run_command("set conf a --share include", input: "include a.conf").exit_code == 0
    expect run_command("set conf b", input: "include b.conf").exit_code == 0
    expect run_command("set conf a --share include").exit_code == 0
    expect run_command("set conf c", input: "include c.conf").exit_code == 4
  })
}

test "one owner's share doesn't let a third override another" with scenarios {
  api = written_as(Header { name: "api", shared_keys: ["port".bytes] }, "port = 81")
  contents = written("web", "port = 80") + api
  with_conf(contents, () => {
    lines = [
      "section db has clashing settings:",
      `  section web already sets port to "80", not "82"`,
      "If a key is meant to be repeated or overridden, pass --share KEY.",
    ]

    expect run_command("set conf db", input: "port = 82\n") == refused(4, lines.join("\n"))
    expect read_file("conf") == contents

    db = written_as(Header { name: "db", shared_keys: ["port".bytes] }, "port = 82")
    expect run_command("set conf db --share port", input: "port = 82\n").exit_code == 0
    expect read_file("conf") == contents + db
    expect run_command("check conf") == CommandResult {}

    write_file("conf", contents + written("db", "port = 82"))
    expect run_command("check conf")
      == refused(4, `port is set to "80" by section web, and to "82" by section db`)
  })
}

test "the same key may be set for two ssh hosts" with scenarios {
  contents = "Host *\n  User me\n{written_as_ssh("a", "Host a\n  HostName a.example")}"
  with_conf(contents, () => {
    settings = "Host b\n  HostName b.example\n"
    begin = "# BEGIN managed-section b syntax=ssh sum=dcfc729c0483da5c\n"
    expect run_command("set conf b --syntax ssh", input: settings).exit_code == 0
    expect read_file("conf") == "{contents}{begin}{settings}# END managed-section b\n"
    expect run_command("set conf b --syntax {each("toml", "general", "SSH", "''")}").exit_code == 2
  })
}

test "keys and shares ignore case for just as long as any section asks for ssh" with scenarios {
  with_conf("Port 22\n", () => {
    expect run_command("set conf a --syntax ssh", input: "port 23").exit_code == 4
    expect run_command("set conf a --syntax ssh").exit_code == 0
    expect run_command("set conf b", input: "port=23").exit_code == 4
    expect run_command("set conf b --share PORT", input: "Port 23").exit_code == 0
    expect read_file("conf") is some(text) and text.contains(" share=PORT ")
    expect run_command("check conf") == CommandResult {}

    expect run_command("set conf a", input: "port 24").exit_code == 0
    expect run_command("check conf") == refused(
      4,
      `Port is set to "22" by the text outside the sections, and to "23" by section b`,
    )
  })
}
