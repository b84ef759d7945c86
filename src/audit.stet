// Finds what hand edits have left wrong in a file.
import ./clashes
import ./document { Document }
import ./keys
import ./order
import ./placement
import ./problem { Problem }
import ./section { Name }

// Hand edits come first, then clashes, and then the order and the places.
pub fn problems(file: Document) -> List<Problem> {
  // A file that passes has no hand edit, no clash and no misplaced section.
  claim if result.is_empty() {
    (every placed in file.sections { placed.section.is_intact() })
      and (every owner: Name? {
        not clashes.is_clashing(file.sections, keys.all_settings(file), owner)
      })
      and order.honors_requests(file.sections)
      and every name: Name { not placement.is_misplaced(file, name) }
  }

  var found = hand_edits(file)
  for clash in clashes.find_all(file.sections, keys.all_settings(file)) {
    uses = clash.uses.map(use => "{use.text()} by {keys.owner_text(use.owner)}")
    found.push(Problem {
      kind: :clash,
      message: "{clash.key.text()} is set to {uses.join(", and to ")}",
    })
  }

  if order_problem(file) is some(misplaced) { found.push(misplaced) }
  found.append(placement.problems(file))
  found
}

fn hand_edits(file: Document) -> List<Problem> {
  claim result.is_empty() == every placed in file.sections { placed.section.is_intact() }

  var found = List<Problem>()
  for placed in file.sections {
    if placed.section.is_edited() {
      found.push(Problem {
        kind: :edited,
        message: "section {placed.section.header.name} was edited by hand",
      })
    }
  }

  found
}

fn order_problem(file: Document) -> Problem? {
  if file.sections.is_empty() { return none }
  _ = order.arrange(file.sections, 0) catch Problem(contradiction) { return contradiction }
  unmet = try order.first_unmet(file.sections)
  Problem { kind: :contradiction, message: unmet.message() }
}
