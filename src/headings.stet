// Finds the headings that sections are under and ask for, and keeps a change from parting the two.
import ./document { Document, Place, Placed }
import ./problem { Problem }
import ./reading { Heading, Reader, Readers }
import ./section { Header, Name, Scope, Section }

// Where a section asks to be, as it wrote it.
pub fn scope_text(scope: Scope) -> Text {
  match scope {
    :under(line) => "under {line.trim().utf8_lossy()}"
    :global => "above every heading"
  }
}

// Returns none if the section asks for nothing, or for what's no heading in its own syntax.
pub fn wanted_heading(header: Header) -> Heading? {
  match try header.scope {
    :under(line) => if line.has('\n') {
      none
    } else {
      reading.last_heading(Reader.of_header(header).lines(line))
    }
    :global => some([])
  }
}

// The last heading above the section at `at`, whoever owns it.
spec fn heading_above(file: Document, reader: Reader, at: Int) -> Heading {
  placed = file.sections.get(at) else return []
  previous = file.sections.get(at - 1)
  between =
    reading.lines_between(reader.lines(file.outside), previous?.offset else 0, placed.offset)
  if reading.last_heading(between) is some(heading) { return heading }
  above = previous else return []
  reader.last_heading_in(above.section) else heading_above(file, reader, at - 1)
}

// Whether the file has this section under another heading than it asks for.
pub spec fn is_astray(file: Document, reader: Reader, name: Name) -> Bool {
  any at, placed in file.sections {
    placed.section.header.name == name
      and placed.section.header.scope is not none
      and wanted_heading(placed.section.header) != heading_above(file, reader, at)
  }
}

// The section `changed` is where it asks to be, and so is every other one that was.
pub spec fn keeps_headings(current: Document, next: Document, changed: Name) -> Bool {
  readers = Readers.of(current.sections, next.sections)
  not is_astray(next, Reader.of(next.sections), changed) and every name: Name {
    if is_astray(next, readers.after, name) {
      name != changed and is_astray(current, readers.before, name)
    }
  }
}

fn headings_above(file: Document, reader: Reader) -> List<Heading> {
  claim result.size == file.sections.size
  claim every at, heading in result { heading == heading_above(file, reader, at) }

  outside = reader.lines(file.outside)
  var headings = List<Heading>(), heading: Heading = [], done = 0
  for at, placed in file.sections {
    invariant headings.size == at and done == (file.sections.get(at - 1)?.offset else 0)
    invariant if file.sections.get(at - 1) is some(previous) {
      heading == (reader.last_heading_in(previous.section) else headings[at - 1])
    } else {
      heading.is_empty()
    }

    heading = reading.last_heading(reading.lines_between(outside, done, placed.offset)) else heading
    headings.push(heading)
    heading = reader.last_heading_in(placed.section) else heading
    done = placed.offset
  }

  headings
}

// A section that isn't under the heading that it asked for.
pub data Stray { name: Name, asked: Scope, found: Heading }

pub fn find_strays(file: Document, reader: Reader) -> List<Stray> {
  claim every name: Name {
    is_astray(file, reader, name) == any stray in result { stray.name == name }
  }

  var strays = List<Stray>()
  if file.sections.all(placed => placed.section.header.scope is none) { return strays }

  headings = headings_above(file, reader)
  for at, placed in file.sections {
    header = placed.section.header
    if header.scope is some(asked) and wanted_heading(header) != headings[at] {
      strays.push(Stray { name: header.name, asked, found: headings[at] })
    }
  }

  strays
}

// Whether the section at `at` is already under the heading that its `new` header asks for. `draft`
// is the file's sections with that header among them.
pub fn is_under_wanted(current: Document, draft: [Placed], at: Size, new: Header) -> Bool {
  wanted = wanted_heading(new)
  (reader, next_reader) = (Readers.of(current.sections, draft).after, Reader.of(draft))

  // The two readers only differ if this change ends the ssh syntax.
  headings_above(current, reader)[at] == wanted
    and (reader == next_reader or headings_above(current, next_reader)[at] == wanted)
}

// The place in the first block that's as `new` has `asked`. It may be inside a value.
pub fn place_under(current: Document, draft: [Placed], new: Header, asked: Scope) -> Place {
  wanted = wanted_heading(new)
  reader = Readers.of(current.sections, draft).after
  pieces = pieces_without(current, new.name, reader)
  first = pieces.find_where(piece => piece.opens is some(heading) and heading == wanted) else {
    note = if reader.syntax == new.syntax { "" } else { ", since the file is read as ssh" }
    fail Problem { kind: :no_place, message: "there's no place {scope_text(asked)}{note}" }
  }

  // ssh takes a key's first value.
  if reader.syntax == :ssh { return pieces[first].end }
  rest = pieces[first + 1..]
  pieces[first + (rest.find_where(piece => piece.opens is not none) else rest.size)].end
}

// What a section can be put just after: the top of the file, another section, or an outside line
// of a heading or a setting. `opens` is the last block that begins in it, if any does.
data Piece { opens: Heading?, end: Place }

fn pieces_without(file: Document, name: Name, reader: Reader) -> List<Piece> {
  outside = reader.lines(file.outside)
  var end = Place { index: 0, offset: file.first_offset() }
  var pieces: List<Piece> = [Piece { opens: some([]), end }]
  for at in 0..=file.sections.size {
    stop = file.sections.get(at)?.offset else file.outside.size
    for line in reading.lines_between(outside, end.offset, stop) {
      end.offset = line.end
      if line.role is not :blank | :comment { pieces.push(Piece { opens: line.heading(), end }) }
    }

    if file.sections.get(at) is some(placed) and placed.section.header.name != name {
      end.index += 1
      pieces.push(Piece { opens: reader.last_heading_in(placed.section), end })
    }
  }

  pieces
}

// The settings below a heading of the section's own wouldn't be where it asks to be.
pub fn refuse_if_holding_heading(current: Document, new: Section) {
  asked = new.header.scope else return
  heading = Reader.of(current.sections_with(new)).last_heading_in(new) else return
  reason = "the settings hold the heading {reading.heading_text(heading)}"
  fail Problem { kind: :bad_input, message: "{reason}, so they can't go {scope_text(asked)}" }
}

pub fn refuse_if_displacing(current: Document, next: Document, changed: Name) {
  claim succeeds == keeps_headings(current, next, changed)

  readers = Readers.of(current.sections, next.sections)
  already = Set.of(find_strays(current, readers.before).map(stray => stray.name))
  for stray in find_strays(next, readers.after) {
    if stray.name == changed or not already.has(stray.name) { fail displacement(stray) }
  }

  // If this change ends the ssh syntax, the next command will see other headings.
  if reading.syntax_of(next.sections) == readers.after.syntax { return }
  for stray in find_strays(next, Reader.of(next.sections)) {
    if stray.name == changed { fail displacement(stray) }
  }
}

fn displacement(stray: Stray) -> Problem {
  move = "from {scope_text(stray.asked)} to under {reading.heading_text(stray.found)}"
  Problem {
    kind: :clash,
    message: "this would move section {stray.name} {move}, against its request",
  }
}

// The ssh syntax has no bracketed headings, so a section that asked for one would lose it.
pub fn refuse_if_mixing_syntaxes(current: Document, header: Header) {
  if header.syntax != :ssh { return }
  for placed in current.sections {
    other = placed.section.header
    some(:under(line)) = other.scope else continue
    is_bracketed = other.syntax == :general and wanted_heading(other) is not none
    if other.name == header.name or not is_bracketed { continue }
    request = "section {other.name} asks to be {scope_text(:under(line))}"
    fail Problem { kind: :clash, message: "{request}, which is no heading in the ssh syntax" }
  }
}
