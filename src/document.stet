// A whole configuration file, taken apart into its sections and the text around them.
import ./section { Header, Name, Section }

pub const utf8_mark: [u8] = [0xef, 0xbb, 0xbf]

// A section, and how many bytes of the outside text come before it.
pub data Placed { offset: Size, section: Section }

// A point outside every section: how many of the other sections are above it, and how many bytes of
// the outside text.
pub data Place { index: Size, offset: Size }

// The outside text is kept in one piece, so that sections can come, go and move without touching
// it.
//
// Every line here has its ending. If the file's last line had none, `parse` adds one and `render`
// takes it off again, so that adding a section and removing it gives back the same bytes.
//
// A byte order mark that begins the file is outside text, but no part of a line. It stays first
// because no section is put before `first_offset`.
pub data Document { outside: List<u8>, sections: List<Placed>, lacks_final_newline: Bool }

// The text that has each section at its offset in the outside text, and nothing else.
spec fn woven(outside: [u8], sections: [Placed]) -> [u8] {
  last = sections.last() else return outside
  cut = min(last.offset, outside.size)
  woven(outside[..cut], sections[..sections.size - 1]) + last.section.bytes + outside[cut..]
}

pub spec fn has_distinct_names(sections: [Placed]) -> Bool {
  every j in 0..sections.size {
    every i in 0..j {
      sections[i].section.header.name != sections[j].section.header.name
    }
  }
}

// In a file like this, there's no telling whose lines are whose.
pub data Damage { line_number: Int, kind: DamageKind }
pub type DamageKind = nameless | unclosed(Name) | unopened(Name) | repeated(Name) | utf16

pub fn Damage.message(self) -> Text {
  problem = match @kind {
    :nameless => "a marker has no valid section name"
    :unclosed(name) => "section {name} has no END marker"
    :unopened(name) => "section {name} has no BEGIN marker"
    :repeated(name) => "section {name} appears a second time"
    :utf16 => "the file is UTF-16, which can't hold sections"
  }

  "line {@line_number}: {problem}"
}

// The line ending that new lines get, which is the last one that the text has.
pub fn newline_of(text: [u8]) -> [u8] {
  at = text.find_last('\n') else return "\n"
  if at > 0 and text[at - 1] == '\r' { "\r\n" } else { "\n" }
}

// A bare LF after a final CR would make that byte look like part of the ending.
fn missing_newline(text: [u8]) -> [u8] {
  if text.is_empty() or text.ends_with("\n") { return "" }
  if text.ends_with("\r") { "\r\n" } else { newline_of(text) }
}

pub fn without_final_newline(text: [u8]) -> [u8] {
  claim text
    == result
      + if text.ends_with("\r\n") { "\r\n" } else if text.ends_with("\n") { "\n" } else { "" }

  text.strip_suffix("\r\n") else text.strip_suffix("\n") else text
}

fn is_utf16(text: [u8]) -> Bool {
  text.starts_with([0xff, 0xfe]) or text.starts_with([0xfe, 0xff])
}

pub fn has_byte_order_mark(text: [u8]) -> Bool { text.starts_with(utf8_mark) or is_utf16(text) }

fn without_utf8_mark(text: [u8]) -> [u8] { text.strip_prefix(utf8_mark) else text }

pub fn parse(contents: [u8]) -> Document {
  claim if succeeds { has_distinct_names(result.sections) }
  claim if succeeds {
    not contents.starts_with([0xff, 0xfe]) and not contents.starts_with([0xfe, 0xff])
  }

  if is_utf16(contents) { fail Damage { line_number: 1, kind: :utf16 } }
  missing = missing_newline(without_utf8_mark(contents))
  (outside, sections) = separate(contents + missing)
  Document { outside, sections, lacks_final_newline: not missing.is_empty() }
}

// A section whose END marker hasn't come yet.
data Open { header: Header, start: Size, line_number: Int }

fn Open.unclosed(self) -> Damage {
  Damage { line_number: @line_number, kind: :unclosed(@header.name) }
}

fn separate(text: [u8]) -> (List<u8>, List<Placed>) {
  claim if succeeds { woven(result.0, result.1) == text }
  claim if succeeds { has_distinct_names(result.1) }

  var start = text.size - without_utf8_mark(text).size, line_number = 0
  var outside = copy text[..start], sections = List<Placed>(), names = Set<Name>()
  var open: Open? = none
  while start < text.size {
    invariant if sections.last() is some(last) { last.offset <= outside.size }
    invariant woven(outside, sections) == text[..open?.start else start]
    invariant if open is some(begun) { names.has(begun.header.name) }
    invariant every placed in sections {
      names.has(placed.section.header.name) and open?.header.name != placed.section.header.name
    }

    end = min(start + text[start..].find_or_end('\n') + 1, text.size)
    line_number += 1
    match section.parse_marker(text[start..end]) {
      none => if open is none { outside.extend(text[start..end]) }
      some(:nameless) => fail Damage { line_number, kind: :nameless }
      some(:begin(header)) => {
        if open is some(earlier) { fail earlier.unclosed() }
        if names.has(header.name) { fail Damage { line_number, kind: :repeated(header.name) } }
        names.add(header.name)
        open = Open { header, start, line_number }
      }
      some(:end(name)) => {
        begun = open.take() else fail Damage { line_number, kind: :unopened(name) }
        if begun.header.name != name { fail begun.unclosed() }
        found = Section { header: begun.header, bytes: text[begun.start..end] }
        sections.push(Placed { offset: outside.size, section: found })
      }
    }

    start = end
  }

  if open is some(last) { fail last.unclosed() }
  (outside, sections)
}

pub fn Document.render(self) -> List<u8> {
  text = combine(@outside, @sections)
  if @lacks_final_newline { without_final_newline(text) } else { text }
}

fn combine(outside: [u8], sections: [Placed]) -> List<u8> {
  claim result == woven(outside, sections)

  var text = List<u8>(), done = 0
  for at, placed in sections {
    invariant done == if at == 0 { 0 } else { sections[at - 1].offset }

    // What's written so far is the file as far as the end of the previous section.
    invariant text == woven(outside[..done], sections[..at])

    text.extend(outside[done..placed.offset])
    text.extend(placed.section.bytes)
    done = placed.offset
  }

  text.extend(outside[done..])
  text
}

pub fn Document.ends_with_section(self) -> Bool { @sections.last()?.offset == @outside.size }

// The outside text as the file has it, without the ending that `parse` may have added.
pub fn Document.outside_as_written(self) -> [u8] {
  is_unended = @lacks_final_newline and not @ends_with_section()
  if is_unended { without_final_newline(@outside) } else { @outside }
}

// The outside text, without a byte order mark that begins the file.
fn Document.outside_lines(self) -> [u8] {
  if @sections.first()?.offset == 0 { @outside } else { without_utf8_mark(@outside) }
}

// The offset of the top of the file.
pub fn Document.first_offset(self) -> Size { @outside.size - @outside_lines().size }

// The sections, with `new` in place of its old version, or else at the end of the file. An old one
// that has the same lines keeps its line endings.
pub fn Document.sections_with(self, new: Section) -> List<Placed> {
  var sections = copy @sections
  at = @find(new.header.name) else sections.size
  if at == sections.size {
    sections.push(Placed { offset: @outside.size, section: new })
  } else if sections[at].section.header != new.header
      or not sections[at].section.has_same_lines(new) {
    sections[at].section = new
  }

  sections
}

// The same outside text around other sections. A file with no final newline stays without one,
// unless another line is now last, and would be changed or lost along with its ending.
pub fn Document.with_sections(self, take sections: List<Placed>) -> Document {
  if sections == @sections { return self }
  var next = Document { outside: @outside, sections, lacks_final_newline: false }
  if not @lacks_final_newline { return next }

  // A mark that's left all alone has no line to end.
  if next.sections.is_empty() and @outside_as_written() == utf8_mark {
    return Document { ..next, outside: utf8_mark }
  }

  next.lacks_final_newline = if next.sections.last() is some(last) and next.ends_with_section() {
    shorter = without_final_newline(last.section.bytes)
    shorter + missing_newline(shorter) == last.section.bytes
  } else {
    not @ends_with_section()
      or not missing_newline(without_final_newline(next.outside_lines())).is_empty()
  }

  next
}

// Whether the two are the same but for which ending `parse` added to the outside text.
pub fn Document.is_same_file(self, other: Document) -> Bool {
  @sections == other.sections
    and @outside_as_written() == other.outside_as_written()
    and @ends_with_section() == other.ends_with_section()
    and @lacks_final_newline == other.lacks_final_newline
}

pub fn Document.find(self, name: Str) -> Int? {
  @sections.find_where(placed => placed.section.header.name == name)
}

// Whether all that's left of this section is a BEGIN marker that somebody has commented out.
pub fn Document.has_commented_out(self, name: Name) -> Bool {
  @find(name) is none
    and @outside_lines().split('\n').any(line => section.is_commented_begin(line, name))
}

pub proof fn reading_and_writing_changes_no_byte(contents: [u8]) {
  claim if parse(contents) returns file {
    if file.render() returns written { written == contents }
  }
}
