// Keeps sections under the headings that they ask for.
import ./document { Document }
import ./keys { Heading, Reader }
import ./section { Header, Name, Scope, Syntax }

// Where a section asks to be, as it wrote it.
pub fn scope_text(scope: Scope) -> Text {
  match scope {
    :under(line) => "under {line.trim().utf8_lossy()}"
    :global => "above every heading"
  }
}

// Returns none if the section asks for nothing, or for what's no heading in its own syntax.
pub fn wanted_heading(header: Header) -> Heading? {
  match try header.scope {
    :under(line) => if line.has('\n') { none } else { Reader.of_header(header).heading_of(line) }
    :global => some([])
  }
}

// The last heading above each section, whoever owns it.
fn headings_above(file: Document, reader: Reader) -> List<Heading> {
  var headings = List<Heading>(), heading: Heading = [], done = 0
  for placed in file.sections {
    heading = reader.last_heading(file.outside[done..placed.offset].lines()) else heading
    headings.push(heading)
    heading = reader.last_heading(placed.section.body()) else heading
    done = placed.offset
  }

  headings
}

// A section that isn't where it asked to be.
pub data Misplaced { name: Name, asked: Scope, found: Heading }

// `syntax` is how the headings are read.
pub fn misplaced(file: Document, syntax: Syntax) -> List<Misplaced> {
  var strays = List<Misplaced>()
  if file.sections.all(placed => placed.section.header.scope is none) { return strays }

  headings = headings_above(file, Reader { ..Reader.of(file.sections), syntax })
  for at, placed in file.sections {
    header = placed.section.header
    if header.scope is some(asked) and wanted_heading(header) != headings[at] {
      strays.push(Misplaced { name: header.name, asked, found: headings[at] })
    }
  }

  strays
}
