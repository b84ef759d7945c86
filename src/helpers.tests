// What several files of tests share.
import ./section { Header, Name, Section }

// The text of a section that nobody has edited.
pub fn written(name: Name, body: Str) -> Text { written_as(Header { name }, body) }

pub fn written_as(header: Header, body: Str) -> Text {
  Section.new(header, section.bare_lines(body), "\n").bytes.utf8_lossy()
}

pub fn written_as_ssh(name: Name, body: Str) -> Text {
  written_as(Header { name, syntax: :ssh }, body)
}

pub fn written_under(name: Name, heading: Str, body: Str) -> Text {
  written_as(Header { name, scope: :under(heading.bytes) }, body)
}

pub fn commented_out(text: Str) -> Text { text.lines().map(line => "# {line}\n").join("") }

// With only three, drawn steps often name the same one.
pub type Owner = a | b | c

pub type Request = before(Owner) | after(Owner)

// A drawn request may name the section itself, and is then left out.
pub fn with_request(header: Header, request: Request?) -> Header {
  var asking = copy header
  if request is some(:before(other)) and other.name != header.name {
    asking.before.push(other.name)
  }

  if request is some(:after(other)) and other.name != header.name { asking.after.push(other.name) }
  asking
}
