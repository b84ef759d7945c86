import ./helpers { written, written_as, written_under }

fn set(contents: Str, name: Name, settings: Str, force: Bool = false) -> Text {
  apply(contents, :set(Header { name }, settings.bytes), force).utf8_lossy()
}

fn remove(contents: Str, name: Name, force: Bool = false) -> Text {
  apply(contents, :remove(name), force).utf8_lossy()
}

test "a new section goes at the end, and an old one keeps its place" {
  expect set("top\n", "a", "x = 1") == "top\n{written("a", "x = 1")}"
  expect set("top\n{written("a", "x = 1")}bottom\n", "a", "x = 2")
    == "top\n{written("a", "x = 2")}bottom\n"
}

test "a section gets the file's line endings" {
  expect set("top\r\n", "a", "x = 1\n") == "top\n{written("a", "x = 1")}".replace("\n", "\r\n")
  expect set("top\n", "a", "x = 1\r\n") == "top\n{written("a", "x = 1")}"
}

test "setting what's there, or removing what isn't, changes nothing" {
  contents = "{written("a", "x = 1")}bottom\r\n"
  expect set(contents, "a", "x = 1") == contents
  expect remove(contents, "b") == contents
}

// Whether a backslash ends the last line, or one that only comments follow.
fn ends_continued(contents: [u8]) -> Bool {
  for line in reverse contents.lines() {
    text = line.replace(document.utf8_mark, "").trim()
    if line.trim_end_chars("\r").ends_with("\\") { return true }
    if text.first() is not some('#' | ';') { return false }
  }

  false
}

fn expect_round_trip(contents: [u8]) {
  added = apply(contents, :set(Header { name: "a" }, []), false) catch e {
    match e {
      // A stray marker is rightly refused, and so is UTF-16.
      document.Damage(_) =>
        expect contents.contains("managed-section") or contents.be16(0) is some(0xfffe | 0xfeff)

      // So is a line that the section would continue, but only until a blank one is added.
      Problem(refusal) => {
        expect refusal.kind == :no_place and ends_continued(contents)
        expect_round_trip(concat([contents, if contents.ends_with("\n") { "\n" } else { "\n\n" }]))
      }
    }

    return
  }

  expect added.starts_with(contents)
  expect apply(added, :remove("a"), false) == contents
}

test "adding a section and removing it gives back the same bytes" (start: List<u8>) {
  expect_round_trip(
    start + each("", "\n", "\r\n", "\r", "\r\nx", "\nx\r", "\n! END managed-section").bytes
  )
}

test "a file that's just a backslash takes a section once it has a blank line" {
  contents = "\\{each("", "\n", "\r", "\r\n# note")}"
  expect set(contents, "a", "") fails Problem { kind: :no_place, .. }
  expect_round_trip(contents)
}

test "a blank line survives the removal of a last section that has no final newline" {
  expect remove("top\n\n{written("a", "").trim_end()}", "a") == "top\n\n"
}

test "a last line with no ending stays as it is, whichever ending comes before it" {
  (newline, other) = each(("\n", "\r\n"), ("\r\n", "\n"))
  last = each("bottom", "bottom\r", "\r")
  a = written("a", "x = 1").replace("\n", other)
  expect remove("top{newline}{a}{last}", "a") == "top{newline}{last}"
  expect remove("{a}{last}", "a") == last
}

test "a line that becomes the last one loses all of its ending, and not half" {
  a = written("a", "").trim_end().replace("\n", each("\n", "\r\n"))
  expect remove("top\r\n{a}", "a") == "top"
  b = written("b", "").replace("\n", "\r\n")
  expect remove(b + a, "a") == b.trim_end()
}

test "a section that becomes the last one keeps an ending that's unlike its others" {
  b = "{written("b", "").trim_end()}\r\n"
  expect remove(b + written("a", "").trim_end(), "a") == b
}

table Piece | text: Str {
  setting   | "x = 1"
  heading   | "[one]"
  blank     | ""
  commented | "# # BEGIN managed-section a"
  stray     | "# END managed-section a"
  section_a | "# BEGIN managed-section a sum=c7c754d2165593b0\n# END managed-section a"
  section_b | "# BEGIN managed-section b\ny = 1\n# END managed-section b"
}

type Outcome = saved(Text) | refused(Text)

fn outcome(contents: Str, change: Change, force: Bool) -> Outcome {
  saved = apply(contents, change, force) catch e {
    return match e {
      Problem(refusal) => :refused(refusal.message)
      document.Damage(damage) => :refused(damage.message())
    }
  }

  :saved(saved.utf8_lossy())
}

type Pieces = List<Piece> where it.size <= 4

test "a byte order mark stays first, and the rest is as it would be without it" (
  pieces: Pieces,
  is_crlf: Bool,
  is_unended: Bool,
  force: Bool,
) {
  lines = pieces.map(piece => piece.text).join("\n") + if is_unended { "" } else { "\n" }
  contents = if is_crlf { lines.replace("\n", "\r\n") } else { lines }
  changes: List<Change> = [
    :remove("a"),
    :remove("b"),
    :set(Header { name: "a", before: ["b"] }, []),
    :set(Header { name: "a", after: ["b"] }, "x = 2".bytes),
  ]

  for change in changes {
    var expected = outcome(contents, change, force)
    if edit expected is :saved(text) { text.insert(0, "\u{feff}") }
    expect outcome("\u{feff}{contents}", change, force) == expected
  }
}

test "a byte order mark further down is ordinary text, even if it then comes first" {
  rest = "\u{feff}{each("", "\n", "\r", "x = 1", "x = 1\n", "\n{written("b", "")}")}"
  contents = written("a", "") + rest
  expect remove(contents, "a") == rest
  expect remove(set(contents, "c", ""), "c") == contents
}

test "byte order marks that come together on one line don't change its meaning" {
  rest = "\u{feff}".repeat(each(1..=3)) + each("", "\n", "x = 1\n", "# note\n", "[one]\nx = 1")
  start = each("", "\u{feff}")
  expect remove(start + written("a", "") + rest, "a") == start + rest
}

test "a change doesn't turn a line of outside text into a stray marker" {
  contents = "{written("a", "")}\u{feff}# END managed-section b\n"
  expect remove(contents, "a") fails Problem { kind: :damaged, .. }
}

test "a change doesn't leave the file beginning as UTF-16 does" {
  contents = concat([written("a", ""), [0xff, 0xfe, '\n'], written("b", "")])
  change: Change = each(:remove("a"), :set(Header { name: "a", after: ["b"] }, []))
  expect apply(contents, change, false) fails Problem { kind: :damaged, message }
    and message.contains("UTF-16")
}

test "a hand edit is only overwritten or removed with permission" {
  edited = written("a", "x = 1").replace("x = 1", "x = 5")
  expect set(edited, "a", "x = 1") fails Problem { kind: :edited, .. }
  expect remove(edited, "a") fails Problem { kind: :edited, .. }
  expect set(edited, "a", "x = 1", force: true) == written("a", "x = 1")
  expect remove(edited, "a", force: true) == ""
}

fn expect_refusal_for_edit(contents: [u8]) {
  changes: List<Change> = [:remove("a"), :set(Header { name: "a" }, [])]
  for change in changes {
    if document.parse(contents) fails _ {
      expect apply(contents, change, true) fails document.Damage { .. }
    } else {
      expect apply(contents, change, false) fails Problem { kind: :edited, .. }
    }
  }
}

test "changing, adding or deleting any one byte of a section protects it" {
  set_time_limit(120s)
  header = Header { name: "a", before: ["b"], after: ["c"], shared_keys: ["k y".bytes] }
  text = written_as(header, "x = 1\n\n# note").trim_end().bytes
  for at in 0..text.size {
    for typed in ["", " ", "\t", "\r", "\n", "0", "x", "#"] {
      for deleted in 0..=1 {
        edited = concat([text[..at], typed, text[at + deleted..]])

        // This only changes a line ending, or adds a blank line above the section.
        if edited.replace("\r\n", "\n").trim_start_chars("\n") == text {
          expect apply(edited, :remove("a"), false).trim().is_empty()
        } else {
          expect_refusal_for_edit(edited + "\n".bytes)
        }
      }
    }
  }
}

test "any other lines between a section's markers are a hand edit" (
  submitted: List<u8>,
  typed: List<u8>,
  kept: u8,
) {
  edited = submitted.first_items(kept) + typed
  if section.bare_lines(edited) == section.bare_lines(submitted) { return }
  bytes = Section.new(Header { name: "a" }, section.bare_lines(submitted), "\n").bytes
  lines = bytes.lines()
  body = section.bare_lines(edited).flat_map(line => concat([line, "\n"]))
  expect_refusal_for_edit(concat([lines[0], "\n", body, lines[lines.size - 1]]))
}

test "another section's hand edit is kept, and still noticed" {
  edited = written("a", "x = 1").replace("x = 1", "x = 5")
  expect set(edited, "b", "y = 1", force: each(false, true)) == edited + written("b", "y = 1")
}

table Prefix | text: Str {
  hash       | "# "
  slashes    | "//\t"
  dashes     | "  --  "
  mixed      | ";#! "
}

type Prefixes = List<Prefix> where 1 <= it.size <= 4

test "however a section is commented out, it stays off, and no other is held up" (
  prefixes: Prefixes,
  is_crlf: Bool,
  is_unended: Bool,
) {
  prefix = prefixes.map(item => item.text).join("")
  header = Header { name: "web", comment: each("#", "--"), after: ["base"] }
  lines = written_as(header, "").lines().map(line => prefix + line)
  newline = if is_crlf { "\r\n" } else { "\n" }
  off = each(lines.join(newline), lines[0]) + if is_unended { "" } else { newline }
  contents = each("", "top\n", written("a", "")) + off

  expect set(contents, "web", "x = 1") fails Problem { kind: :edited, .. }
  expect remove(contents, "web") == contents
  expect remove(set(contents, "web", "x = 1", force: true), "web") == contents
  for other in ["we", "web2", "base"] { expect set(contents, other, "x = 1").starts_with(contents) }
}

test "a line that only looks like a commented marker holds nothing up" {
  contents = each(
    "# see # BEGIN managed-section web\n",
    "x # # BEGIN managed-section web\n",
    "# # END managed-section web\n",
    "# # BEGIN managed-section\n",
    "# # BEGIN managed-sections web\n",
    written("a", "# # BEGIN managed-section web"),
  )

  expect set(contents, "web", "") == contents + written("web", "")
}

test "settings can't hold a marker" {
  expect set("", "a", "x = 1\n# END managed-section a") fails Problem { kind: :bad_input, .. }
}

test "a clash is refused even with permission to overwrite, unless it's between others" {
  contents = "x = 0\n{written("a", "x = 1\ny = 1")}"
  expect set(contents, "b", "y = 2", force: each(false, true)) fails Problem { kind: :clash, .. }
  expect set(contents, "b", "y = 1") == contents + written("b", "y = 1")
  expect set(contents, "a", "y = 2") == "x = 0\n{written("a", "y = 2")}"
}

test "an equals sign in a value doesn't hide a clash" {
  (theirs, mine) = each(
    ("proxy http://one/?v=1", "proxy http://two/?v=1"),
    ("port 80 # default=22", "port 81"),
    ("ProxyCommand ssh -o User=me gateway", "ProxyCommand nc gateway"),
  )

  expect set(written("a", theirs), "b", mine) fails Problem { kind: :clash, .. }
}

test "the spaces around a colon neither hide a clash nor make one" {
  expect set(written("a", "port:80"), "b", "port:81") fails Problem { kind: :clash, .. }
  expect set(written("a", "port : 80"), "b", "port: 80").contains("port: 80")
}

test "nobody else's setting ends up under another heading" {
  contents = "[main]\n{written("a", "x = 1")}y = 2\n"
  harm = "this would turn [main] y into [other] y in the text outside the sections"
  expect set(contents, "a", "[other]\nx = 1") fails Problem { kind: :clash, message }
    and message.starts_with(harm)
  expect set(contents, "a", "[other]\nx = 1\n[main]").contains("[other]")

  expect remove(written("a", "[main]") + written("b", "x = 1"), "a") fails Problem {
    kind: :clash,
    ..,
  }

  expect remove(written("a", "[main]") + written("b", "[main]\nx = 1"), "a")
    == written("b", "[main]\nx = 1")
}

test "a section isn't moved out from under its heading" {
  contents = "[one]\n{written("a", "")}[two]\n{written("b", "x = 1")}"
  between: Change = :set(Header { name: "c", after: ["b"], before: ["a"] }, [])
  expect apply(contents, between, false) fails Problem { kind: :clash, .. }
}

test "a new comment mark doesn't look like a change to others' settings" {
  contents = "-- a note\nx = 1\n"
  added = apply(contents, :set(Header { name: "a", comment: "--" }, []), false)
  expect apply(added, :remove("a"), false) == contents.bytes
}

test "nobody takes a section from the heading that it asked for, even an empty one" {
  contents = written("a", "[db]") + written_under("pg", "[db]", "")
  expect set(contents, "a", "[web]", force: each(false, true)) fails Problem {
    kind: :clash,
    message: "this would move section pg from under [db] to under [web], against its request",
  }

  expect remove(contents, "a") fails Problem { kind: :clash, .. }
  expect remove("[db]\n{contents}", "a") == "[db]\n{written_under("pg", "[db]", "")}"

  top = written_as(Header { name: "top", scope: :global }, "")
  expect set(written("a", "") + top, "a", "[web]") fails Problem { kind: :clash, .. }
}

test "a comment mark doesn't come or go if that takes a section from its heading" {
  pg = written_under("pg", "[db]", "")
  slashes = Header { name: "a", comment: "//" }
  expect remove("[db] // note\n{pg}{written_as(slashes, "")}", "a") fails Problem {
    kind: :clash,
    ..,
  }

  expect apply("[db]\n[web] // note\n{pg}", :set(slashes, []), false) fails Problem {
    kind: :clash,
    ..,
  }
}

test "the ssh syntax is refused if another section asked for a bracketed heading" {
  contents = each("[db]\n", "[log]\n") + written_under("pg", "[db]", "")
  expect apply(contents, :set(Header { name: "a", syntax: :ssh }, []), true) fails Problem {
    kind: :clash,
    message: "section pg asks to be under [db], which is no heading in the ssh syntax",
  }

  expect apply(contents, :set(Header { name: "pg", syntax: :ssh }, []), false)
    .contains("pg syntax=ssh")
}

test "a rename keeps a byte order mark, and a last line with no ending" {
  (start, newline, end) = (each("", "\u{feff}"), each("\n", "\r\n"), each("", "\r"))
  versions = [written("a", "x = 1"), written("b", "x = 1")].map(
    text => "{start}{text.trim_end().replace("\n", newline)}{end}"
  )
  expect apply(versions[0], :rename("a", "b"), false).utf8() == versions[1]
}

test "a section that already clashes, and is away from its heading, can be renamed" {
  top = "[db]\n[web]\nx = 0\n"
  expect apply(top + written_under("a", "[db]", "x = 1"), :rename("a", "b"), false).utf8()
    == top + written_under("b", "[db]", "x = 1")
}

table Owner | section_name: Name {
  a         | "a"
  b         | "b"
  c         | "c"
}

type Step = submit(Owner, key: Bool, value: Bool) | withdraw(Owner) | add_note

// The model is a list of the file's blocks. A note has no owner.
data Block { owner: Owner?, text: Text, key: Bool = false, value: Bool = false }

test "any history of changes gives the file that a simple model does" (steps: List<Step>) {
  var contents = "", blocks = List<Block>()
  for step in steps {
    match step {
      :submit(owner, key, value) => {
        line = "{key} = {value}"
        if blocks.any(
          block => block.owner is some(other)
            and other != owner
            and block.key == key
            and block.value != value
        ) {
          expect set(contents, owner.section_name, line) fails Problem { kind: :clash, .. }
          continue
        }

        contents = set(contents, owner.section_name, line)
        new = Block { owner, text: written(owner.section_name, line), key, value }
        if blocks.find_where(block => block.owner == owner) is some(at) {
          blocks[at] = new
        } else {
          blocks.push(new)
        }
      }
      :withdraw(owner) => {
        contents = remove(contents, owner.section_name)
        blocks.retain(block => block.owner != owner)
      }
      :add_note => {
        note = "# note {blocks.size}\n"
        contents.add(note)
        blocks.push(Block { owner: none, text: note })
      }
    }

    expect contents == blocks.map(block => block.text).join("")
  }
}
