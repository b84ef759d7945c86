import ./section { Header, Name, Section }

// The text of a section that nobody has edited.
pub fn written(name: Name, body: Str) -> Text { written_as(Header { name }, body) }

pub fn written_as(header: Header, body: Str) -> Text {
  Section.new(header, section.bare_lines(body), "\n").bytes.utf8_lossy()
}

pub fn written_as_ssh(name: Name, body: Str) -> Text {
  written_as(Header { name, syntax: :ssh }, body)
}

pub fn written_under(name: Name, heading: Str, body: Str) -> Text {
  written_as(Header { name, scope: :under(heading.bytes) }, body)
}

pub fn commented_out(text: Str) -> Text { text.lines().map(line => "# {line}\n").join("") }
