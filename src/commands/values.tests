// Sections in and around a value that takes several lines.
import server/scenarios { CommandResult, read_file, run_command }
import ../helpers { written_under }
import ../main { refused, with_conf }

const unit_top = "[Service]\nExecStart=/bin/echo \\\n  --a \\\n"
const unit_bottom = "[Install]\nWantedBy=multi-user.target\n"

test "a section goes below the line that a backslash continues into" with scenarios {
  harden = written_under("harden", "[Service]", "User=nobody")
  with_conf("{unit_top}#  --b\n\n{unit_bottom}", () => {
    expect run_command("set conf harden --under [Service]", input: "User=nobody\n").exit_code == 0
    expect read_file("conf") == "{unit_top}#  --b\n\n{harden}{unit_bottom}"
  })
}

test "check reports a section inside a continued line, and its set moves it out" with scenarios {
  harden = written_under("harden", "[Service]", "User=nobody")
  with_conf("{unit_top}{harden}#  --b\n\n{unit_bottom}", () => {
    expect run_command("check conf")
      == refused(5, "section harden is misplaced: it's inside a value of several lines")
    expect run_command("set conf harden --under [Service]", input: "User=nobody\n").exit_code == 0
    expect read_file("conf") == "{unit_top}#  --b\n\n{harden}{unit_bottom}"
    expect run_command("check conf") == CommandResult {}
  })
}

test "there's no place below a backslash that runs into a heading or the end" with scenarios {
  (rest, option) = each(
    ("", ""),
    ("#  --b", ""),
    ("#  --b\n", ""),
    ("", "--under [Service]"),
    (unit_bottom, "--under [Service]"),
  )
  with_conf(unit_top + rest, () => {
    expect run_command("set conf harden --force {option}", input: "User=nobody\n") == refused(
      8,
      "section harden would be part of the line \"--a \\\", so add a blank line below that",
    )
    expect read_file("conf") == unit_top + rest
  })
}

test "a section goes below an array and a string that hold bracketed lines" with scenarios {
  replicas = "replicas = [\n  [\"a]\", 5432], # first [\n  [\"b\", 5433]\n]\n"
  contents = "[db]\nport = 1\n{replicas}motd = \"\"\"\n[staging]\n# keep out\"\"\"\n"
  pools = "pools = [\n  [\"r\", 5],\n  [\"w\", 1]\n]\n"
  with_conf(contents, () => {
    expect run_command("set conf pg --under [db]", input: pools).exit_code == 0
    expect read_file("conf") == contents + written_under("pg", "[db]", pools)
  })
}

test "an array's last row doesn't hide a clash" with scenarios {
  with_conf("[db]\nport = 1\nreplicas = [\n  [\"a\", 5432],\n  [\"b\", 5433]\n]\n", () => {
    refusal = run_command("set conf pg", input: "port = 2\n")
    expect refusal.exit_code == 4 and refusal.stderr.contains("already sets [db] port")
  })
}

test "a section goes below an indented value, and leaves it if it was inside" with scenarios {
  (top, last, bottom) =
    ("[db]\nport = 1\nhosts =\n  127.0.0.1\n", "  [::1]\n", "\n[web]\nroot = /srv\n")
  pg = written_under("pg", "[db]", "pool = 5")
  (inside, exit_code) = each(("", 0), (pg[..], 5))
  with_conf("{top}{inside}{last}{bottom}", () => {
    expect run_command("check conf").exit_code == exit_code
    expect run_command("set conf pg --under [db]", input: "pool = 5\n").exit_code == 0
    expect read_file("conf") == "{top}{last}{pg}{bottom}"
  })
}

test "a section that asked for a place leaves the middle of an array" with scenarios {
  (top, rest, bottom) = (
    "[db]\nhosts = [\n  \"a\",\n  \"b\",\n  \"c\",\n  \"d\",\n",
    "  \"e\",\n  \"f\",\n  \"g\",\n  \"h\",\n]\n",
    "\n[web]\nport = 80\n",
  )

  pg = written_under("pg", "[db]", "pool = 5")
  with_conf("{top}{pg}{rest}{bottom}", () => {
    expect run_command("set conf pg --under [db]", input: "pool = 5\n").exit_code == 0
    expect read_file("conf") == "{top}{rest}{pg}{bottom}"
  })
}
