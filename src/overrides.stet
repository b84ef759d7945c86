// Keeps one installer's ordering requests from undoing another's override of the outside text.
import ./document { Placed }
import ./keys { Setting }
import ./problem { Problem }
import ./section { Name }

// The offsets between which a section has risen.
data Lift { from: Size, to: Size }

fn Lift.passes(self, outside: Setting) -> Bool { @to < outside.line_end <= @from }

// The sections other than `changed` that have less of the outside text above them than they had.
fn lifts_of(before: [Placed], after: [Placed], changed: Name) -> Map<Name?, Lift> {
  offsets = Map.of(before, was => (was.section.header.name, was.offset))
  var lifts = Map<Name?, Lift>()
  for now in after {
    name = now.section.header.name
    if name != changed and offsets.get(name) is some(from) and now.offset < from {
      lifts[name] = Lift { from, to: now.offset }
    }
  }

  lifts
}

// Their order only matters if one line differs from another, and the two don't give the same values
// in the same order.
fn disagree(own: [List<u8>], passed: [List<u8>]) -> Bool {
  ([mine, ..], [theirs, ..]) = (own, passed) else return false
  own != passed and (own.any(value => value != theirs) or passed.any(value => value != mine))
}

// `settings` are those of the new file. Sharing a key is no permission to lose it.
pub fn refuse_if_lifting(before: [Placed], after: [Placed], settings: [Setting], changed: Name) {
  lifts = lifts_of(before, after, changed)
  if lifts.is_empty() { return }
  for key, same_key in settings.group_by(setting => setting.key) {
    outside = same_key.filter(setting => setting.owner is none)
    if outside.is_empty() { continue }
    for use in keys.uses_of(same_key) {
      lift = lifts.get(use.owner) else continue
      passed = outside.filter(line => lift.passes(line)).map(line => line.value)
      if disagree(use.values, passed) {
        line = "an outside line that sets {key.text()} differently"
        harm = "this would lift {keys.owner_text(use.owner)} above {line}"
        fail Problem { kind: :clash, message: "{harm}, which only that section's own set may do" }
      }
    }
  }
}
