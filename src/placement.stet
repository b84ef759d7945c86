// Keeps sections under the headings that they ask for.
import ./document { Document }
import ./keys { Heading, Reader }
import ./problem { Problem }
import ./section { Header, Name, Scope, Syntax }

// Where a section asks to be, as it wrote it.
pub fn scope_text(scope: Scope) -> Text {
  match scope {
    :under(line) => "under {line.trim().utf8_lossy()}"
    :global => "above every heading"
  }
}

// Returns none if the section asks for nothing, or for what's no heading in its own syntax.
pub fn wanted_heading(header: Header) -> Heading? {
  match try header.scope {
    :under(line) => if line.has('\n') { none } else { Reader.of_header(header).heading_of(line) }
    :global => some([])
  }
}

// The last heading above each section, whoever owns it.
fn headings_above(file: Document, reader: Reader) -> List<Heading> {
  var headings = List<Heading>(), heading: Heading = [], done = 0
  for placed in file.sections {
    heading = reader.last_heading(file.outside[done..placed.offset].lines()) else heading
    headings.push(heading)
    heading = reader.last_heading(placed.section.body()) else heading
    done = placed.offset
  }

  headings
}

// A section that isn't where it asked to be.
pub data Misplaced { name: Name, asked: Scope, found: Heading }

// `syntax` is how the headings are read.
pub fn misplaced(file: Document, syntax: Syntax) -> List<Misplaced> {
  var strays = List<Misplaced>()
  if file.sections.all(placed => placed.section.header.scope is none) { return strays }

  headings = headings_above(file, Reader { ..Reader.of(file.sections), syntax })
  for at, placed in file.sections {
    header = placed.section.header
    if header.scope is some(asked) and wanted_heading(header) != headings[at] {
      strays.push(Misplaced { name: header.name, asked, found: headings[at] })
    }
  }

  strays
}

// A change leaves the section `changed` where it asks to be, and every other one that was there.
pub fn refuse_if_displacing(current: Document, next: Document, changed: Name) {
  syntax = keys.syntax_of_both(current.sections, next.sections)
  already = Set.of(misplaced(current, syntax).map(stray => stray.name))
  for stray in misplaced(next, syntax) {
    if stray.name == changed or not already.has(stray.name) { fail displacement(stray) }
  }
}

fn displacement(stray: Misplaced) -> Problem {
  move = "from {scope_text(stray.asked)} to under {keys.heading_text(stray.found)}"
  Problem {
    kind: :clash,
    message: "this would move section {stray.name} {move}, against its request",
  }
}

// The ssh syntax has no bracketed headings, so a section that asked for one would lose it.
pub fn refuse_if_mixing_syntaxes(current: Document, header: Header) {
  if header.syntax != :ssh { return }
  for placed in current.sections {
    other = placed.section.header
    some(:under(line)) = other.scope else continue
    is_bracketed = other.syntax == :general and wanted_heading(other) is not none
    if other.name == header.name or not is_bracketed { continue }
    request = "section {other.name} asks to be {scope_text(:under(line))}"
    fail Problem { kind: :clash, message: "{request}, which is no heading in the ssh syntax" }
  }
}
