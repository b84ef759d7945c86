// Tests which heading a section is found to be under. placement_model.tests has where one is put.
import ./helpers { written, written_as, written_as_ssh, written_under }

fn strays_in(contents: Str) -> List<Text> {
  file = document.parse(contents)
  find_strays(file, Reader.of(file.sections))
    .map(stray => "{stray.name} under {reading.heading_text(stray.found)}")
}

test "a section is under the last heading above it, whoever owns that" {
  pg = written_under("pg", each("[db]", " [ db ] ; note"), "")
  expect strays_in("[log]\n[db]\n# [web]\n{pg}[web]\n") == []
  expect strays_in("{written("a", "[log]\n[db]")}x = 1\n{pg}") == []
  expect strays_in("[db]\n{written("a", "[[db]]")}{pg}") == ["pg under [[db]]"]
  expect strays_in("{pg}[db]\n") == ["pg under no heading"]
  expect strays_in("[db]\n{pg}{written_as_ssh("a", "")}") == ["pg under no heading"]
}

test "a global section has to be above every heading of the file's syntax" {
  top = written_as(Header { name: "top", scope: :global }, "")
  ssh = written_as_ssh("a", "")
  expect strays_in("Match all\n{top}[db]\n") == []
  expect strays_in("[]\n{top}") == ["top under []"]
  expect strays_in("[db]\n{top}{ssh}") == []
  expect strays_in("Match all\n{top}{ssh}") == ["top under Match all"]
}

test "a marker that asks for what's no heading is never satisfied" {
  expect strays_in(written_under("pg", each("", "db", "Host a"), "")) == ["pg under no heading"]
}
