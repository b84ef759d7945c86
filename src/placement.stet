// Decides where a section goes, and says which sections aren't where they asked to be.
//
// A place has to be under the right heading (headings.stet), outside every value (splits.stet) and
// in the order that was requested (order.stet). This module puts the three together.
import ./document { Document, Place, Placed }
import ./headings
import ./order
import ./problem { Problem }
import ./reading { Reader }
import ./section { Name, Section }
import ./splits

// Whether this section asks for a place, and is under another heading or inside a value instead.
pub spec fn is_misplaced(file: Document, name: Name) -> Bool {
  headings.is_astray(file, Reader.of(file.sections), name) or splits.is_trapped(file, name)
}

// Says what's wrong with the place of each section that's misplaced.
pub fn problems(file: Document) -> List<Problem> {
  claim result.is_empty() == every name: Name { not is_misplaced(file, name) }

  strays = headings.find_strays(file, Reader.of(file.sections)).map(stray => {
    (actual, asked) = (reading.heading_text(stray.found), headings.scope_text(stray.asked))
    misplacement(stray.name, "it's under {actual}, and should be {asked}")
  })

  trapped = splits.find_trapped(file)
  strays + trapped.map(name => misplacement(name, "it's inside a value of several lines"))
}

fn misplacement(name: Name, reason: Str) -> Problem {
  Problem { kind: :contradiction, message: "section {name} is misplaced: {reason}" }
}

// `after` has `new`, and the other sections of `before`. Those keep their places if that leaves
// room for it, and otherwise only rise.
spec fn adds_only(before: [Placed], after: [Placed], new: Section) -> Bool {
  name = new.header.name
  others = order.all_but(before, name)
  (any placed in after {
    placed.section.header == new.header
      and section.lines_of(placed.section.bytes) == section.lines_of(new.bytes)
  })
    and order.keeps_others(before, after, name)
    and order.keeps_others(after, before, name)
    and order.others_only_rise(before, after, name)
    and (if order.has_room(others, new.header) { order.all_but(after, name) == others })
}

// The file's sections once `new` is set, each in its place.
pub fn arranged_with(current: Document, new: Section) -> List<Placed> {
  proved require document.has_distinct_names(current.sections)
  claim if succeeds {
    order.honors_requests(result) and adds_only(current.sections, result, new)
  }

  // A section that's unchanged, in order and not misplaced stays where it is, and so do the others.
  claim if succeeds
      and current.sections_with(new) == current.sections
      and order.honors_requests(current.sections)
      and not is_misplaced(current, new.header.name) {
    result == current.sections
  }

  planned = with_section(current, new, place_asked_for(current, new))

  // Ordering requests may have moved the section, so only now is it known whether it's inside a
  // value. If it is, this starts over, so that no other section moves for a place that's given up.
  way_out = splits.way_out(current, planned, new.header) else return planned
  with_section(current, new, way_out)
}

// Where `new` asks to go. Returns none if it asks for no place, or has one that will do.
fn place_asked_for(current: Document, new: Section) -> Place? {
  // A section that's unchanged, and isn't misplaced, stays where it is.
  claim if current.sections_with(new) == current.sections
      and not is_misplaced(current, new.header.name) {
    succeeds and result is none
  }

  asked = try new.header.scope
  draft = current.sections_with(new)
  if current.find(new.header.name) is some(at)
      and headings.is_under_wanted(current, draft, at, new.header)
      and not splits.offsets_inside(current.outside, draft).has(current.sections[at].offset) {
    return none
  }

  headings.place_under(current, draft, new.header, asked)
}

// As far as the ordering requests allow, the section goes to `place`. If that's none, one that's
// already there keeps its place, and a new one goes at the end of the file.
fn with_section(current: Document, new: Section, place: Place?) -> List<Placed> {
  proved require document.has_distinct_names(current.sections)
  claim if succeeds { adds_only(current.sections, result, new) }
  claim if order.has_room(order.all_but(current.sections, new.header.name), new.header) { succeeds }
  claim if place is none
      and current.sections_with(new) == current.sections
      and order.honors_requests(current.sections) {
    succeeds and result == current.sections
  }

  var sections = current.sections_with(new)
  var at = current.find(new.header.name) else current.sections.size
  prove sections.without(at) == order.all_but(current.sections, new.header.name) by {
    if at < current.sections.size { order.all_but_one(current.sections, at, new.header.name) }
  }

  if place is some(target) {
    moved = sections.remove(at)
    sections.insert(target.index, Placed { ..moved, offset: target.offset })
    at = target.index
  }

  prove sections.without(at) == order.all_but(current.sections, new.header.name)
  prove order.all_but(sections, new.header.name) == sections.without(at) by {
    order.all_but_skips(sections, at, new.header.name)
  }

  order.arrange(sections, at)
}
