// Puts sections in an order that honors what each has asked for, and moves as little as it can.
part proofs/order

import graph { Graph }
import ./document { Placed }
import ./problem { Problem }
import ./section { Header, Name }

// No section is at or after one that it has to precede.
pub spec fn honors_requests(sections: [Placed]) -> Bool {
  every i in 0..sections.size {
    every j in 0..=i {
      not must_precede(sections[i].section.header, sections[j].section.header)
    }
  }
}

// One of the two has asked for it, or they've asked to be on either side of a third section, which
// needn't be installed.
spec fn must_precede(first: Header, second: Header) -> Bool {
  first.before.has(second.name)
    or second.after.has(first.name)
    or any between in first.before { second.after.has(between) }
}

// Every section of `some_of` is in `all`, byte for byte, wherever it may be.
pub spec fn includes(all: [Placed], some_of: [Placed]) -> Bool {
  every wanted in some_of {
    any placed in all { placed.section == wanted.section }
  }
}

// Whether a section can go somewhere among `others`, as they stand, with every request honored.
pub spec fn has_room(others: [Placed], header: Header) -> Bool {
  any at in 0..=others.size { fits_at(others, header, at) }
}

spec fn fits_at(others: [Placed], header: Header, at: Int) -> Bool {
  honors_requests(others) and not must_precede(header, header) and every i, other in others {
    if i < at {
      not must_precede(header, other.section.header)
    } else {
      not must_precede(other.section.header, header)
    }
  }
}

// All the sections but one, in order, and each in its place in the outside text.
pub spec fn all_but(sections: [Placed], name: Name) -> List<Placed> {
  sections.filter(placed => placed.section.header.name != name)
}

// Every section of `before` but `name` is in `after`, byte for byte.
pub spec fn keeps_others(before: [Placed], after: [Placed], name: Name) -> Bool {
  every placed in before {
    if placed.section.header.name != name {
      any kept in after { kept.section == placed.section }
    }
  }
}

// No section but `name` has more of the outside text above it than it had.
pub spec fn others_only_rise(before: [Placed], after: [Placed], name: Name) -> Bool {
  every now in after {
    if now.section.header.name != name {
      any was in before { was.section == now.section and now.offset <= was.offset }
    }
  }
}

// One request that the order of the file doesn't honor.
pub data Unmet { earlier: Name, later: Name }

pub fn Unmet.message(self) -> Text { "section {@earlier} should come before {@later}" }

// Returns none if every section is where it was asked to be.
pub fn first_unmet(sections: [Placed]) -> Unmet? {
  claim if result is none { honors_requests(sections) }
  claim if result is some(unmet) {
    any i in 0..sections.size {
      any j in 0..=i {
        sections[i].section.header.name == unmet.earlier
          and sections[j].section.header.name == unmet.later
          and must_precede(sections[i].section.header, sections[j].section.header)
      }
    }
  }

  // `awaited` has each name that a section so far has asked to follow.
  var seen = Set<Name>(), awaited = Map<Name, Name>()
  for at, placed in sections {
    invariant every i in 0..at {
      every name in sections[i].section.header.after { awaited.has(name) }
    }

    invariant every name in seen {
      any j in 0..at { sections[j].section.header.name == name }
    }

    invariant every name, asker in awaited {
      any j in 0..at {
        sections[j].section.header.name == asker and sections[j].section.header.after.has(name)
      }
    }

    header = placed.section.header
    seen.add(header.name)
    spec earlier = awaited
    for name in header.after { awaited[name] = header.name }

    // These spare the prover a long search.
    prove every name, _ in earlier { awaited.has(name) }
    prove every name in header.after { awaited.has(name) }

    if awaited.get(header.name) is some(later) { return Unmet { earlier: header.name, later } }
    for name in header.before {
      if seen.has(name) { return Unmet { earlier: header.name, later: name } }
      if awaited.get(name) is some(later) { return Unmet { earlier: header.name, later } }
    }
  }

  none
}

// A new name brings in the requests about it. The section at `renamed`, whose header used to be
// `was`, has to meet them without moving.
pub fn refuse_if_newly_unmet(sections: [Placed], renamed: Size, was: Header) {
  require renamed < sections.size
  spec header = sections[renamed].section.header
  claim if succeeds {
    not must_precede(header, header) and every at, placed in sections {
      (if at < renamed and must_precede(header, placed.section.header) {
        must_precede(was, placed.section.header)
      })
        and (if at > renamed and must_precede(placed.section.header, header) {
          must_precede(placed.section.header, was)
        })
    }
  }

  _ = arrange(sections, renamed)  // This fails if the requests contradict each other.
  now = sections[renamed].section.header
  for at, placed in sections {
    other = placed.section.header
    if at < renamed and comes_first(now, other) and not comes_first(was, other) {
      fail needs_move(Unmet { earlier: now.name, later: other.name })
    }

    if at > renamed and comes_first(other, now) and not comes_first(other, was) {
      fail needs_move(Unmet { earlier: other.name, later: now.name })
    }
  }
}

fn needs_move(unmet: Unmet) -> Problem {
  Problem { kind: :contradiction, message: "{unmet.message()}, but a rename moves nothing" }
}

// Sections that are already in a good order stay as they are. Otherwise the one at `updated` moves
// down to the last one that it has to follow. Then any that's still too late moves up, to just
// before the first one that it has to precede.
pub fn arrange(sections: [Placed], updated: Size) -> List<Placed> {
  require updated < sections.size
  spec name = sections[updated].section.header.name
  claim if succeeds { honors_requests(result) }
  claim if succeeds { includes(result, sections) and includes(sections, result) }
  claim if succeeds { others_only_rise(sections, result, name) }
  claim if honors_requests(sections) { succeeds and result == sections }
  claim if has_room(sections.without(updated), sections[updated].section.header) {
    succeeds and all_but(result, name) == all_but(sections, name)
  }

  // Usually no other section has to move.
  place = nearest_place(sections, updated)
  nearest = with_moved(sections, updated, place)
  spec others = sections.without(updated)
  prove if has_room(others, sections[updated].section.header) { honors_requests(nearest) } by {
    fitting_honors_requests(nearest, place)
  }

  prove all_but(nearest, name) == all_but(sections, name) by {
    all_but_skips(nearest, place, name)
    all_but_skips(sections, updated, name)
  }

  if first_unmet(nearest) is none { nearest } else { rearranged(sections, updated) }
}

fn rearranged(sections: [Placed], updated: Size) -> List<Placed> {
  require updated < sections.size
  claim if succeeds { honors_requests(result) }
  claim if succeeds { includes(result, sections) and includes(sections, result) }
  claim if succeeds {
    others_only_rise(sections, result, sections[updated].section.header.name)
  }

  lowered = with_lowered(sections, updated)
  var arranged = sorted_positions(lowered).map(at => lowered[at])
  for at in reverse 1..arranged.size {
    arranged[at - 1].offset = min(arranged[at - 1].offset, arranged[at].offset)
  }

  if first_unmet(arranged) is not none { panic("the sections were sorted wrongly") }
  arranged
}

// Where the section at `updated` has to be, if the others stay as they are.
fn nearest_place(sections: [Placed], updated: Size) -> Size {
  require updated < sections.size
  claim result < sections.size
  claim if honors_requests(sections) { result == updated }
  claim if has_room(sections.without(updated), sections[updated].section.header) {
    fits_at(sections.without(updated), sections[updated].section.header, result)
  }

  header = sections[updated].section.header
  first = sections[..updated].find_where(other => comes_first(header, other.section.header))
  last = sections.find_last_where(other => comes_first(other.section.header, header))
  first else max(last else 0, updated)
}

pub fn comes_first(first: Header, second: Header) -> Bool {
  claim result == must_precede(first, second)

  second.after.has(first.name)
    or first.before.any(name => name == second.name or second.after.has(name))
}

// The section at `from` goes just past the one at `to`, on the same side of any outside text.
fn with_moved(sections: [Placed], from: Size, to: Size) -> List<Placed> {
  require from < sections.size, to < sections.size
  claim result.size == sections.size and result.without(to) == sections.without(from)
  claim result[to] == Placed { ..sections[from], offset: sections[to].offset }
  claim includes(result, sections) and includes(sections, result)
  claim others_only_rise(sections, result, sections[from].section.header.name)

  var moved = copy sections
  placed = moved.remove(from)
  moved.insert(to, Placed { ..placed, offset: sections[to].offset })
  moved
}

fn with_lowered(sections: [Placed], updated: Size) -> List<Placed> {
  require updated < sections.size
  claim includes(result, sections) and includes(sections, result)
  claim others_only_rise(sections, result, sections[updated].section.header.name)

  is_needed_first = Requests.of(sections).earlier.reached([updated])
  last = is_needed_first[..sections.size].find_last_where(is_needed => is_needed) else {
    panic("a search reaches its own start")
  }

  with_moved(sections, updated, last)
}

// The search is depth first, in the file's order, so it keeps that order wherever it can.
fn sorted_positions(sections: [Placed]) -> List<Int> {
  claim if succeeds {
    every at in 0..sections.size { result.has(at) }
  }

  requests = Requests.of(sections)
  nodes = requests.earlier.reverse_toposort() catch cycle {
    fail contradiction(sections, requests.names, cycle.nodes)
  }

  nodes.map(node => Int(node)).filter(node => node < sections.size)
}

// A node for each section, in order, and then one for each other name that they mention. An edge
// leads to a node that has to come earlier.
data Requests { names: List<Name>, earlier: Graph }

fn Requests.of(sections: [Placed]) -> Requests {
  claim result.earlier.node_count >= sections.size

  var nodes = Map<Name, Int>(), edges = List<(Int, Int)>()
  for at, placed in sections { nodes[placed.section.header.name] = at }
  for at, placed in sections {
    for name in placed.section.header.after { edges.push((at, node_of(edit nodes, name))) }
    for name in placed.section.header.before { edges.push((node_of(edit nodes, name), at)) }
  }

  if nodes.size < sections.size { panic("no two sections have the same name") }
  edges.sort()  // Sections that move up together keep their order.
  earlier = Graph.from_edges(nodes.size, edges) else panic("every name has a node")
  Requests { names: nodes.keys(), earlier }
}

fn node_of(edit nodes: Map<Name, Int>, name: Name) -> Int {
  next = nodes.size
  nodes.get_or_insert(name, next)
}

fn contradiction(sections: [Placed], names: [Name], cycle: [u32]) -> Problem {
  var message = "the ordering requests contradict each other:"
  for at, node in cycle {
    later = names[node]
    earlier = names[cycle[(at + 1) % cycle.size]]
    if sections.get(node) is some(placed) and placed.section.header.after.has(earlier) {
      message.add("\n  {later} asks to come after {earlier}")
    } else {
      message.add("\n  {earlier} asks to come before {later}")
    }
  }

  Problem { kind: :contradiction, message }
}
