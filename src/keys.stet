// Lists a file's settings, each with its owner, its heading and its key.
import ./document { Document }
import ./reading { Heading, Line, Reader }
import ./section { Name }

pub data Key { heading: Heading, name: List<u8> }

pub data Setting {
  owner: Name?,  // none for the text outside the sections
  key: Key,
  value: List<u8>,
  inherits_heading: Bool,  // whether it's above every heading in its own block of lines
  line_end: Size,          // where its first line ends in its owner's text
}

pub fn Key.text(self) -> Text {
  name = @name.utf8_lossy()
  if @heading.is_empty() { name } else { "{reading.heading_text(@heading)} {name}" }
}

pub fn owner_text(owner: Name?) -> Text {
  if owner is some(name) { "section {name}" } else { "the text outside the sections" }
}

// Every setting in the file, in order.
pub fn all_settings(file: Document) -> List<Setting> { settings_of(file, Reader.of(file.sections)) }

// A heading lasts until the next, whoever owns either, since the program that reads the file knows
// nothing of sections.
pub fn settings_of(file: Document, reader: Reader) -> List<Setting> {
  outside = reader.lines(file.outside)
  var scan = Scan {}, done = 0
  for placed in file.sections {
    scan.read(reader, none, reading.lines_between(outside, done, placed.offset))
    scan.read(reader, placed.section.header.name, reader.lines(placed.section.inner_text()))
    done = placed.offset
  }

  scan.read(reader, none, reading.lines_between(outside, done, file.outside.size))
  take scan.settings
}

data Scan { heading: Heading = [], settings: List<Setting> = [] }

fn Scan.read(edit self, reader: Reader, owner: Name?, lines: [Line]) {
  var inherits_heading = true
  for line in lines {
    if line.heading() is some(heading) {
      // Keys under a heading with no name are the same as those under none.
      @heading = if heading == "[]".bytes { [] } else { heading }
      inherits_heading = false
    } else if line.role is :setting(rest) {
      (name, value) = reader.split_setting(line.text)
      key = Key { heading: @heading, name }
      @settings.push(Setting {
        owner,
        key,
        value: value + rest,
        inherits_heading,
        line_end: line.end,
      })
    }
  }
}
