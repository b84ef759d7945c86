fn sample() -> Section {
  Section.new(Header { name: "web" }, bare_lines("a = 1\nb = 2\n"), "\n")
}

fn with_replaced(part: Str, by: Str) -> Section {
  Section { ..sample(), bytes: sample().bytes.replace(part, by) }
}

// The checksum is the start of what sha256sum prints for the first three lines, without " sum=…"
// and the last newline. If it changed, every installed section would look edited.
test "a section is written between markers, with a checksum" {
  expect sample().bytes.utf8()
    == "# BEGIN managed-section web sum=fdd60186fc9e36ce\na = 1\nb = 2\n# END managed-section web\n"
}

test "markers are found under any comment mark" {
  expect parse_marker("; BEGIN managed-section a sum=1\r\n")
    == :begin(Header { name: "a", comment: ";" })
  expect parse_marker("  // END managed-section a") == :end("a")
  expect parse_marker("# BEGIN managed-section") == :nameless
  expect parse_marker("# END managed-section a=1") == :nameless
}

test "a line that only mentions a marker isn't one" {
  line = each(
    "",
    "echo BEGIN managed-section a",
    "# # BEGIN managed-section a",
    "# see managed-section a",
    "# BEGIN managed-sections a",
  )

  expect parse_marker(line) is none
}

test "a section that was just written isn't edited, and has its body" (
  text: List<u8>,
  is_crlf: Bool,
) {
  written = Section.new(Header { name: "a" }, bare_lines(text), if is_crlf { "\r\n" } else { "\n" })
  expect not written.is_edited()
  expect written.body() == bare_lines(text)
}

test "any change but to line endings is a hand edit" {
  expect with_replaced("a = 1", "a = 3").is_edited()
  expect with_replaced("a = 1", "a = 1 ").is_edited()
  expect with_replaced("a = 1\n", "").is_edited()
  expect with_replaced("b = 2\n", "b = 2\n\n").is_edited()
  expect with_replaced("a = 1\nb = 2", "b = 2\na = 1").is_edited()
  expect with_replaced(" sum=", " mine sum=").is_edited()
  expect with_replaced("END managed-section web", "END managed-section web mine").is_edited()
  expect not with_replaced("\n", "\r\n").is_edited()
}

test "a header reads back as it was written" (
  shared_keys: List<List<u8>>,
  scope: Scope?,
  syntax: Syntax,
) {
  header = Header {
    name: "a",
    comment: "--",
    before: ["b", "c.d"],
    after: ["e-1"],
    shared_keys,
    scope,
    syntax,
  }

  expect parse_marker(Section.new(header, [], "\n").bytes.lines()[0]) == :begin(header)
}

test "a request that's added by hand is a hand edit" {
  bytes = with_replaced(" sum=", " after=db sum=").bytes
  expect Section { header: Header { name: "web", after: ["db"] }, bytes }.is_edited()
}

test "the checksum covers the heading and the syntax" {
  header = Header { name: "a", scope: :under("Host a".bytes), syntax: :ssh }
  (part, by) = each(("%20a", "%20b"), ("under=Host%20a", "global"), (" syntax=ssh", ""))
  bytes = Section.new(header, [], "\n").bytes.replace(part, by)
  expect parse_marker(bytes.lines()[0]) is some(:begin(edited))
    and Section { header: edited, bytes }.is_edited()
}

test "a renamed section is as if it had been written under that name" (text: List<u8>) {
  header = Header { name: "a", comment: "//", after: ["a"], scope: :global, syntax: :ssh }
  (body, newline) = (bare_lines(text), each("\n", "\r\n"))
  expect Section.new(header, body, newline).renamed("longer")
    == Section.new(Header { ..header, name: "longer" }, body, newline)
}

test "renaming keeps each line's own ending" {
  endings = List.filled_by(4, _ => each("\n", "\r\n", "\r\r\n"))
  versions = [sample(), Section.new(Header { name: "w" }, sample().body(), "\n")].map(plain => {
    var bytes = List<u8>()
    for at, line in plain.bytes.lines() { bytes.extend(concat([line, endings[at]])) }
    Section { ..plain, bytes }
  })

  expect versions[0].renamed("w") == versions[1]
}
