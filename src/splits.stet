// Keeps sections from splitting a value of the outside text that takes several lines.
import ./document { Document, Placed }
import ./keys { Line, Reader }
import ./order
import ./placement { Place }
import ./problem { Problem }
import ./section { Header, Name }

// The offsets at which a section would be inside a value, in a file that has these sections.
pub fn offsets_inside(outside: [u8], sections: [Placed]) -> Set<Size> {
  var offsets = Set<Size>()
  for line in Reader.of(sections).lines(outside) {
    if line.goes_on { offsets.add(line.end) }
  }

  offsets
}

// The sections that a `set` may leave where they are, even inside a value. Somebody may have put
// one there on purpose, but not one that asks for a place.
fn left_alone(before: [Placed], new: Header) -> Set<(Name, Size)> {
  var found = Set<(Name, Size)>()
  for was in before {
    header = was.section.header
    if header.name != new.name or (header.scope is none and new.scope is none) {
      found.add((header.name, was.offset))
    }
  }

  found
}

// Where the section that's being set has to go instead, if `planned` has it inside a value. That's
// just below the value, or just above it if the section has to precede another that's inside.
pub fn way_out(current: Document, planned: [Placed], new: Header) -> Place? {
  offset = (try planned.first_where(placed => placed.section.header.name == new.name)).offset
  if left_alone(current.sections, new).has((new.name, offset)) { return none }
  lines = Reader.of(planned).lines(current.outside)
  at = try lines.find_where(line => line.goes_on and line.end == offset)

  start = lines[..at].last_where(line => not line.goes_on)?.end else current.first_offset()
  end = end_of_value(lines, at, new.name)
  others = current.sections.filter(placed => placed.section.header.name != new.name)
  goes_above = others.any(other => {
    start < other.offset < end and order.comes_first(new, other.section.header)
  })

  if goes_above {
    Place { index: others.count(other => other.offset <= start), offset: start }
  } else {
    Place { index: others.count(other => other.offset < end), offset: end }
  }
}

// The offset below the value that goes on from the line `at`. There's no place there for the
// section `name` if a backslash runs into a heading, or the end of the file.
fn end_of_value(lines: [Line], at: Size, name: Name) -> Size {
  last = at + (lines[at..].find_where(line => not line.goes_on) else lines.size - at)
  if lines.get(last) is some(line) and line.heading() is none { return line.end }

  continued = lines[..last].last_where(line => line.role is not :comment) else {
    panic("a value begins with a setting")
  }

  harm = "section {name} would be part of the line \"{continued.text.utf8_lossy()}\""
  fail Problem { kind: :no_place, message: "{harm}, so add a blank line below that" }
}

// Ordering requests can lead in among the sections that are inside a value already.
pub fn refuse_if_splitting(current: Document, next: Document, new: Header) {
  inside = offsets_inside(next.outside, next.sections)
  allowed = left_alone(current.sections, new)
  for placed in next.sections {
    name = placed.section.header.name
    if inside.has(placed.offset) and not allowed.has((name, placed.offset)) {
      harm = "the ordering requests would put section {name} inside a value of several lines"
      fail Problem { kind: :no_place, message: "{harm}, beside one that has to be moved out first" }
    }
  }
}
