import ./section { Header, Name, Section }

// The text of a section that nobody has edited.
pub fn written(name: Name, body: Str) -> Text {
  Section.new(Header { name }, section.bare_lines(body), "\n").bytes.utf8_lossy()
}
