// Keeps sections from splitting a value of the outside text that takes several lines.
import ./document { Document, Place, Placed }
import ./order
import ./problem { Problem }
import ./reading { Line, Reader }
import ./section { Header, Name }

pub spec fn is_inside_value(file: Document, offset: Int) -> Bool {
  any line in Reader.of(file.sections).lines(file.outside) { line.goes_on and line.end == offset }
}

// Whether this section asks for a place, and is inside a value instead.
pub spec fn is_trapped(file: Document, name: Name) -> Bool {
  any placed in file.sections {
    placed.section.header.name == name
      and placed.section.header.scope is not none
      and is_inside_value(file, placed.offset)
  }
}

// Any section that's inside a value after `new` is set was at that very place before.
pub spec fn splits_no_value(current: Document, next: Document, new: Header) -> Bool {
  every now in next.sections {
    if is_inside_value(next, now.offset) {
      may_stay(current.sections, new, now.section.header.name, now.offset)
    }
  }
}

// Somebody may have put a section inside a value on purpose, but not one that asks for a place.
spec fn may_stay(before: [Placed], new: Header, name: Name, offset: Int) -> Bool {
  any was in before {
    was.section.header.name == name
      and was.offset == offset
      and (name != new.name or (was.section.header.scope is none and new.scope is none))
  }
}

// The offsets at which a section would be inside a value, in a file that has these sections.
pub fn offsets_inside(outside: [u8], sections: [Placed]) -> Set<Size> {
  claim every offset: Size {
    result.has(offset)
      == any line in Reader.of(sections).lines(outside) { line.goes_on and line.end == offset }
  }

  lines = Reader.of(sections).lines(outside)
  var offsets = Set<Size>()
  for at, line in lines {
    invariant every offset: Size {
      offsets.has(offset) == any i in 0..at { lines[i].goes_on and lines[i].end == offset }
    }

    if line.goes_on { offsets.add(line.end) }
  }

  offsets
}

pub fn find_trapped(file: Document) -> List<Name> {
  claim every name: Name { result.has(name) == is_trapped(file, name) }

  var names = List<Name>()
  if file.sections.all(placed => placed.section.header.scope is none) { return names }

  inside = offsets_inside(file.outside, file.sections)
  for placed in file.sections {
    header = placed.section.header
    if header.scope is not none and inside.has(placed.offset) { names.push(header.name) }
  }

  names
}

// The sections that a `set` may leave where they are, even inside a value.
fn left_alone(before: [Placed], new: Header) -> Set<(Name, Size)> {
  claim every name: Name {
    every offset: Size {
      result.has((name, offset)) == may_stay(before, new, name, offset)
    }
  }

  var found = Set<(Name, Size)>()
  for was in before {
    header = was.section.header
    if header.name != new.name or (header.scope is none and new.scope is none) {
      found.add((header.name, was.offset))
    }
  }

  found
}

// Where the section that's being set has to go instead, if `planned` has it inside a value. That's
// just below the value, or just above it if the section has to precede another that's inside.
pub fn way_out(current: Document, planned: [Placed], new: Header) -> Place? {
  // A section that stays outside every value, or asks for no place, is left where it is.
  claim if planned == current.sections
      and document.has_distinct_names(planned)
      and planned.any(placed => placed.section.header == new)
      and not is_trapped(current, new.name) {
    succeeds and result is none
  }

  offset = (try planned.first_where(placed => placed.section.header.name == new.name)).offset
  if left_alone(current.sections, new).has((new.name, offset)) { return none }
  lines = Reader.of(planned).lines(current.outside)
  at = try lines.find_where(line => line.goes_on and line.end == offset)

  start = lines[..at].last_where(line => not line.goes_on)?.end else current.first_offset()
  end = end_of_value(lines, at, new.name)
  others = current.sections.filter(placed => placed.section.header.name != new.name)
  goes_above = others.any(other => {
    start < other.offset < end and order.comes_first(new, other.section.header)
  })

  if goes_above {
    Place { index: others.count(other => other.offset <= start), offset: start }
  } else {
    Place { index: others.count(other => other.offset < end), offset: end }
  }
}

// The offset below the value that goes on from the line `at`. There's no place there for the
// section `name` if a backslash runs into a heading, or the end of the file.
fn end_of_value(lines: [Line], at: Size, name: Name) -> Size {
  last = at + (lines[at..].find_where(line => not line.goes_on) else lines.size - at)
  if lines.get(last) is some(line) and line.heading() is none { return line.end }

  continued = lines[..last].last_where(line => line.role is not :comment) else {
    panic("a value begins with a setting")
  }

  harm = "section {name} would be part of the line \"{continued.text.utf8_lossy()}\""
  fail Problem { kind: :no_place, message: "{harm}, so add a blank line below that" }
}

// Ordering requests can lead in among the sections that are inside a value already.
pub fn refuse_if_splitting(current: Document, next: Document, new: Header) {
  claim succeeds == splits_no_value(current, next, new)

  inside = offsets_inside(next.outside, next.sections)
  allowed = left_alone(current.sections, new)
  for placed in next.sections {
    name = placed.section.header.name
    if inside.has(placed.offset) and not allowed.has((name, placed.offset)) {
      harm = "the ordering requests would put section {name} inside a value of several lines"
      fail Problem { kind: :no_place, message: "{harm}, beside one that has to be moved out first" }
    }
  }
}
