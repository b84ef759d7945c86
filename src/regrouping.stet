// Keeps each setting under its heading. Adding, moving or removing a [heading] can change what
// other owners' lines mean, and moving a section can change what its own do.
import ./document { Document }
import ./keys { Key, Setting }
import ./problem { Problem }
import ./reading { Heading, Readers }
import ./section { Name }

// A section that asks for a place has agreed to the heading that it gets there.
pub fn refuse_if_regrouping(current: Document, next: Document, name: Name, asks_for_place: Bool) {
  (before, after) = settings_of_both(current, next)
  if not asks_for_place and own_regrouping(before, after, name) is some((was, now)) {
    move = "from under {reading.heading_text(was)} to under {reading.heading_text(now)}"
    advice = "so its settings need a [heading] of their own"
    fail Problem { kind: :clash, message: "this would move section {name} {move}, {advice}" }
  }

  found = first_regrouped(before, after, name) else return
  harm =
    "this would turn {found.was.text()} into {found.now.text()} in {keys.owner_text(found.owner)}"
  fail Problem { kind: :clash, message: "{harm}, which needs a [heading] of its own" }
}

pub fn settings_of_both(before: Document, after: Document) -> (List<Setting>, List<Setting>) {
  reader = Readers.of(before.sections, after.sections).with_all_marks()
  (keys.settings_of(before, reader), keys.settings_of(after, reader))
}

// Every owner but `changed` has the same keys as it had, under the same headings.
pub spec fn keeps_keys(before: [Setting], after: [Setting], changed: Name) -> Bool {
  every owner: Name? {
    owner == changed or keys_of(before, owner) == keys_of(after, owner)
  }
}

spec fn keys_of(settings: [Setting], owner: Name?) -> List<Key> {
  settings.filter(setting => setting.owner == owner).map(setting => setting.key)
}

// A setting whose line is untouched, but which has ended up under another heading.
data Regrouped { owner: Name?, was: Key, now: Key }

// The two files have to differ only in the section `changed`, and in where their sections are.
fn first_regrouped(
  take before: List<Setting>,
  take after: List<Setting>,
  changed: Name,
) -> Regrouped? {
  claim if result is none { keeps_keys(old before, old after, changed) }

  (earlier, later) = (keys_by_owner(before, changed), keys_by_owner(after, changed))
  if earlier == later { return none }
  for owner, was in earlier {
    for at, now in later[owner] {
      if now != was[at] { return Regrouped { owner, was: was[at], now } }
    }
  }

  panic("the other owners' lines are all still there")
}

fn keys_by_owner(take settings: List<Setting>, changed: Name) -> Map<Name?, List<Key>> {
  claim every owner: Name? {
    owner == changed or (result.get(owner) else []) == keys_of(old settings, owner)
  }

  var found = Map<Name?, List<Key>>()
  for at, setting in take settings {
    invariant every owner: Name? {
      owner == changed or (found.get(owner) else []) == keys_of((old settings)[..at], owner)
    }

    if setting.owner != changed { found.get_or_insert(setting.owner, []).push(setting.key) }
  }

  found
}

// If both versions of the section have settings above any heading of their own, those are under the
// same heading.
pub spec fn keeps_own_heading(before: [Setting], after: [Setting], changed: Name) -> Bool {
  every was in before {
    every now in after {
      if relies_on_heading(was, changed) and relies_on_heading(now, changed) {
        was.key.heading == now.key.heading
      }
    }
  }
}

spec fn relies_on_heading(setting: Setting, owner: Name) -> Bool {
  setting.owner == owner and setting.inherits_heading
}

// Returns the heading that the section relied on and the one that it would get, if they differ.
fn own_regrouping(before: [Setting], after: [Setting], changed: Name) -> (Heading, Heading)? {
  claim (result is none) == keeps_own_heading(before, after, changed)

  (earlier, later) = (inherited_headings(before, changed), inherited_headings(after, changed))
  was = try earlier.first_where(heading => later.any(other => other != heading))
  now = try later.first_where(heading => heading != was)
  (was, now)
}

fn inherited_headings(settings: [Setting], owner: Name) -> List<Heading> {
  claim every setting in settings {
    if relies_on_heading(setting, owner) { result.has(setting.key.heading) }
  }

  claim every heading in result {
    any setting in settings {
      relies_on_heading(setting, owner) and setting.key.heading == heading
    }
  }

  var headings = List<Heading>()
  for setting in settings {
    if setting.owner == owner and setting.inherits_heading {
      headings.push_unique(setting.key.heading)
    }
  }

  headings
}
