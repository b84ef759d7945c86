import ./helpers { written }

fn set(contents: Str, name: Name, settings: Str, force: Bool = false) -> Text {
  apply(contents, :set(Header { name }, settings.bytes), force).utf8_lossy()
}

fn remove(contents: Str, name: Name, force: Bool = false) -> Text {
  apply(contents, :remove(name), force).utf8_lossy()
}

test "a new section goes at the end, and an old one keeps its place" {
  expect set("top\n", "a", "x = 1") == "top\n{written("a", "x = 1")}"
  expect set("top\n{written("a", "x = 1")}bottom\n", "a", "x = 2")
    == "top\n{written("a", "x = 2")}bottom\n"
}

test "a section gets the file's line endings" {
  expect set("top\r\n", "a", "x = 1\n") == "top\n{written("a", "x = 1")}".replace("\n", "\r\n")
  expect set("top\n", "a", "x = 1\r\n") == "top\n{written("a", "x = 1")}"
}

test "setting what's there, or removing what isn't, changes nothing" {
  contents = "{written("a", "x = 1")}bottom\r\n"
  expect set(contents, "a", "x = 1") == contents
  expect remove(contents, "b") == contents
}

test "adding a section and removing it gives back the same bytes" (start: List<u8>) {
  contents = start + each("", "\n", "\r\n", "\r", "\r\nx", "\nx\r").bytes
  added = apply(contents, :set(Header { name: "a" }, []), false)
  expect added.starts_with(contents)
  expect apply(added, :remove("a"), false) == contents
}

test "a blank line survives the removal of a last section that has no final newline" {
  expect remove("top\n\n{written("a", "").trim_end()}", "a") == "top\n\n"
}

test "a hand edit is only overwritten or removed with permission" {
  edited = written("a", "x = 1").replace("x = 1", "x = 5")
  expect set(edited, "a", "x = 1") fails Problem { kind: :edited, .. }
  expect remove(edited, "a") fails Problem { kind: :edited, .. }
  expect set(edited, "a", "x = 1", force: true) == written("a", "x = 1")
  expect remove(edited, "a", force: true) == ""
}

test "another section's hand edit is kept, and still noticed" {
  edited = written("a", "x = 1").replace("x = 1", "x = 5")
  expect set(edited, "b", "y = 1", force: each(false, true)) == edited + written("b", "y = 1")
}

test "settings can't hold a marker" {
  expect set("", "a", "x = 1\n# END managed-section a") fails Problem { kind: :bad_input, .. }
}

test "a clash is refused even with permission to overwrite, unless it's between others" {
  contents = "x = 0\n{written("a", "x = 1\ny = 1")}"
  expect set(contents, "b", "y = 2", force: each(false, true)) fails Problem { kind: :clash, .. }
  expect set(contents, "b", "y = 1") == contents + written("b", "y = 1")
  expect set(contents, "a", "y = 2") == "x = 0\n{written("a", "y = 2")}"
}
