// Sections that ask for a heading or rely on one, in either syntax.
import server/scenarios { CommandResult, read_file, run_command }
import ../helpers { written, written_as, written_as_ssh, written_under }
import ../main { refused, with_conf }
import ../section { Header }

const host_heading = `[host."http://[::1]:5000"]`

test "a section goes under its heading, and no ordering request takes it away" with scenarios {
  top = "title = \"x\"\n\n[db]\nhost = \"a\"\n"
  bottom = "\n# The web server\n[web]\nport = 80\n{written("tls", "cert = \"c.pem\"")}"
  begin = "# BEGIN managed-section pg under=%5Bdb%5D sum=00532e80e2a2c621\n"
  with_conf(top + bottom, () => {
    expect run_command("set conf pg --under [db]", input: "pool = 5\n").exit_code == 0
    expect run_command("set conf pg --under [db]", input: "pool = 5\n") == CommandResult {}

    harm = "this would move section cache from under [db] to under [web]"
    expect run_command("set conf cache --under [db] --after tls --force", input: "cache = 64\n")
      == refused(4, "{harm}, against its request")
    expect run_command("set conf smtp --under [mail]", input: "relay = \"m\"\n")
      == refused(8, "there's no place under [mail]")
    expect read_file("conf") == "{top}{begin}pool = 5\n# END managed-section pg\n{bottom}"
  })
}

test "a missing heading creates no file, and a hand edit is reported before it" with scenarios {
  edited = each(written("a", "x = 1").replace("x = 1", "x = 2"), "# # BEGIN managed-section a\n")
  with_conf(edited, () => {
    expect run_command("set conf a --under [db]").exit_code == 3
    expect run_command("set conf a --under [db] --force").exit_code == 8
    expect run_command("set new a --under [db]").exit_code == 8
    expect read_file("new") is none
    expect run_command("set new a --global").exit_code == 0
  })
}

test "--under takes one heading line of the command's own syntax, and no --global" with scenarios {
  with_conf("[db]\nHost a\n{written_as_ssh("a", "")}", () => {
    for options in [
      "[db] --global",
      "db",
      "''",
      "'# [db]'",
      "'[db] x'",
      "'[db] // note'",
      "'[db]\n'",
      "'[db] #\n[web]'",
      "'Host a'",
      "[db] --syntax ssh",
      "Host= --syntax ssh",
      "'Host\na' --syntax ssh",
    ] {
      expect run_command("set conf b --under {options}").exit_code == 2
    }

    expect run_command("set conf b --under '[db] // note' --comment //")
      == refused(8, "there's no place under [db] // note, since the file is read as ssh")
  })
}

test "a section that asks for a place can't hold a heading of the file's syntax" with scenarios {
  with_conf("[db]\n{written_as_ssh("a", "")}", () => {
    expect run_command("set conf b --global", input: "host a")
      == refused(2, "the settings hold the heading Host a, so they can't go above every heading")
    expect run_command("set conf a --global", input: "[db]").exit_code == 2
    expect run_command("set conf b --global", input: "[db]").exit_code == 0
  })
}

test "check reports a section that's away from its heading, which blocks nobody" with scenarios {
  with_conf("[db]\nhost = a\n[log]\n{written_under("pg", "[db]", "pool = 5")}", () => {
    expect run_command("set conf tls", input: "cert = c").exit_code == 0
    expect run_command("check conf")
      == refused(5, "section pg is misplaced: it's under [log], and should be under [db]")
    expect run_command("remove conf tls").exit_code == 0

    expect run_command("set conf pg --under [db]", input: "pool = 5").exit_code == 0
    expect read_file("conf") == "[db]\nhost = a\n{written_under("pg", "[db]", "pool = 5")}[log]\n"
  })
}

test "a section isn't moved away from the heading that its settings rely on" with scenarios {
  contents = "[db]\nhost = a\n{written("pg", "port = 5432")}{written("web", "[web]\nroot = /srv")}"
  with_conf(contents, () => {
    harm = "this would move section pg from under [db] to under [web]"
    expect run_command("set conf pg --after web {each("", "--force")}", input: "port = 5432\n")
      == refused(4, "{harm}, so its settings need a [heading] of their own")
    expect read_file("conf") == contents

    expect run_command("set conf pg --after web", input: "[db]\nport = 5432\n").exit_code == 0
    expect run_command("list conf").stdout == "web\npg\n"
  })
}

test "a heading with a ] in its name ends the block above it" with scenarios {
  (top, bottom) = ("[db]\nport = 1\n", "\n{host_heading} # see [db]\nverify = true\n")
  with_conf(top + bottom, () => {
    expect run_command("set conf pg --under [db]", input: "verify = false\n").exit_code == 0
    expect read_file("conf") == top + written_under("pg", "[db]", "verify = false") + bottom
  })
}

test "a heading with a ] in its name counts for --under, --global and remove" with scenarios {
  heading = each(host_heading, "[[Mm]akefile]")
  a = written("a", "{heading}\nverify = true")
  with_conf(a, () => {
    expect run_command("set conf b --under '{heading}'", input: "y = 1\n").exit_code == 0
    expect run_command("set conf top --global", input: "y = 2\n").exit_code == 0
    expect run_command("remove conf a").exit_code == 4
    top = written_as(Header { name: "top", scope: :global }, "y = 2")
    expect read_file("conf") == top + a + written_under("b", heading, "y = 1")
  })
}

test "headings are ssh's if either version of the file asks for it" with scenarios {
  with_conf("{written("a", "Host a")}User me\n", () => {
    expect run_command("set conf a --syntax ssh", input: "Host b").exit_code == 4
    expect run_command("set conf a --syntax ssh", input: "Host a").exit_code == 0
    expect run_command("set conf a", input: "Host b").exit_code == 4
    expect run_command("remove conf a").exit_code == 4
    expect run_command("set conf a", input: "Host a").exit_code == 0
  })
}

test "a global section leaves the last Match block for the top of the file" with scenarios {
  outside = "Port 22\nX11Forwarding yes\nMatch User git\n  AllowTcpForwarding no\n"
  begin =
    "# BEGIN managed-section harden share=x11forwarding global syntax=ssh sum=219d870bd483e974"
  with_conf(outside + written("harden", "PasswordAuthentication no"), () => {
    settings = "PasswordAuthentication no\nX11Forwarding no\n"
    command = "set conf harden --global --syntax ssh --share x11forwarding"
    expect run_command(command, input: settings).exit_code == 0

    refusal = run_command("set conf tunnel", input: "allowtcpforwarding=yes\n")
    expect refusal.exit_code == 4 and refusal.stderr.contains("outside")
    expect read_file("conf") == "{begin}\n{settings}# END managed-section harden\n{outside}"
  })
}

test "an ssh section takes its block's first place" with scenarios {
  top = "ServerAliveInterval 30\n\n# Defaults\nHost *\n"
  bottom = "  User me\n{written_as_ssh("a", "Host a\n  HostName a.example")}"
  begin = "# BEGIN managed-section zip under=host%3D%2A syntax=ssh sum=dd86f52a1e56ef3d\n"
  with_conf(top + bottom, () => {
    settings = "  Compression yes\n"
    expect run_command("set conf zip --under 'host=*' --syntax ssh", input: settings).exit_code == 0
    expect read_file("conf") == "{top}{begin}{settings}# END managed-section zip\n{bottom}"
  })
}

test "a global section that ends the ssh syntax is above the headings of both" with scenarios {
  with_conf("[db]\n{written("b", "")}{written_as_ssh("a", "")}", () => {
    expect run_command("set conf a --under [db]").exit_code == 8
    expect run_command("set conf a --global --after b").exit_code == 4
    expect run_command("set conf a --global").exit_code == 0
    expect run_command("set conf a --global") == CommandResult {}
    expect run_command("check conf") == CommandResult {}
  })
}
