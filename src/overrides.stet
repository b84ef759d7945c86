// Keeps one installer's ordering requests from undoing another's override of the outside text.
import ./document { Placed }
import ./keys { Setting }
import ./problem { Problem }
import ./section { Name }
import ./clashes

// No section but `changed` has risen past an outside line that gives one of its keys another value,
// unless the lines that it passed give the very same values as it does.
pub spec fn keeps_overrides(
  before: [Placed],
  after: [Placed],
  settings: [Setting],
  changed: Name,
) -> Bool {
  every was in before {
    every now in after {
      if now.section.header.name == was.section.header.name and now.section.header.name != changed {
        every mine in settings {
          if mine.owner == now.section.header.name {
            agrees(
              settings.filter(setting => setting.key == mine.key),
              mine,
              was.offset,
              now.offset,
            )
          }
        }
      }
    }
  }
}

spec fn agrees(same_key: [Setting], mine: Setting, from: Int, to: Int) -> Bool {
  own = same_key.filter(setting => setting.owner == mine.owner).map(setting => setting.value)
  passed = values_passed(same_key, from, to)
  passed == own or every value in passed { value == mine.value }
}

spec fn values_passed(same_key: [Setting], from: Int, to: Int) -> List<List<u8>> {
  same_key
    .filter(setting => setting.owner is none)
    .filter(setting => to < setting.line_end <= from)
    .map(setting => setting.value)
}

// The offsets between which a section has risen.
data Lift { from: Size, to: Size }

// The sections other than `changed` that have less of the outside text above them than they had.
fn lifts_of(before: [Placed], after: [Placed], changed: Name) -> Map<Name?, Lift> {
  proved require document.has_distinct_names(before) and document.has_distinct_names(after)
  claim every was in before {
    every now in after {
      if now.section.header.name == was.section.header.name
          and now.section.header.name != changed
          and now.offset < was.offset {
        result.get(now.section.header.name) == Lift { from: was.offset, to: now.offset }
      }
    }
  }

  offsets = Map.of(before, was => (was.section.header.name, was.offset))
  var lifts = Map<Name?, Lift>()
  for now in after {
    name = now.section.header.name
    if name != changed and offsets.get(name) is some(from) and now.offset < from {
      lifts[name] = Lift { from, to: now.offset }
    }
  }

  lifts
}

// Their order only matters if one line differs from another, and the two don't give the same values
// in the same order.
fn disagree(own: [List<u8>], passed: [List<u8>]) -> Bool {
  claim result
    == (own != passed and any mine in own {
      any theirs in passed { theirs != mine }
    })

  ([mine, ..], [theirs, ..]) = (own, passed) else return false
  own != passed and (own.any(value => value != theirs) or passed.any(value => value != mine))
}

// `settings` are those of the new file. Sharing a key is no permission to lose it.
pub fn refuse_if_lifting(before: [Placed], after: [Placed], settings: [Setting], changed: Name) {
  proved require document.has_distinct_names(before) and document.has_distinct_names(after)
  claim if succeeds { keeps_overrides(before, after, settings, changed) }

  lifts = lifts_of(before, after, changed)
  if lifts.is_empty() { return }
  by_key = settings.group_by(setting => setting.key)
  for key, same_key in by_key {
    invariant every mine in settings {
      if not _rest.has(mine.key) and lifts.get(mine.owner) is some(lift) {
        agrees(settings.filter(setting => setting.key == mine.key), mine, lift.from, lift.to)
      }
    }

    if first_harmed(same_key, lifts) is some(use) {
      line = "an outside line that sets {key.text()} differently"
      harm = "this would lift {keys.owner_text(use.owner)} above {line}"
      fail Problem { kind: :clash, message: "{harm}, which only that section's own set may do" }
    }
  }
}

// A section that has passed outside lines which disagree with it about this key.
fn first_harmed(same_key: [Setting], lifts: Map<Name?, Lift>) -> clashes.Use? {
  claim if result is none {
    every mine in same_key {
      if lifts.get(mine.owner) is some(lift) { agrees(same_key, mine, lift.from, lift.to) }
    }
  }

  outside = same_key.filter(setting => setting.owner is none)
  if outside.is_empty() { return none }
  uses = clashes.uses_of(same_key)
  for at, use in uses {
    invariant every mine in same_key {
      if (any i in 0..at { uses[i].owner == mine.owner }) and lifts.get(mine.owner) is some(lift) {
        agrees(same_key, mine, lift.from, lift.to)
      }
    }

    lift = lifts.get(use.owner) else continue
    passed = outside.filter(line => lift.to < line.line_end <= lift.from).map(line => line.value)
    if disagree(use.values, passed) { return use }
    prove passed == values_passed(same_key, lift.from, lift.to)
    prove every mine in same_key {
      if mine.owner == use.owner { use.values.has(mine.value) }
    }

    prove every mine in same_key {
      if mine.owner == use.owner { agrees(same_key, mine, lift.from, lift.to) }
    }
  }

  none
}
