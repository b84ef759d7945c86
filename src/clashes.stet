// Finds the keys that two owners set differently, and refuses a section that has one.
import ./document { Placed }
import ./keys { Key, Setting }
import ./problem { Problem }
import ./reading
import ./section { Name }

// The values that one owner gives a key. There are several if it repeats the key.
pub data Use { owner: Name?, values: List<List<u8>> }

pub fn Use.text(self) -> Text {
  @values.map(value => "\"{value.utf8_lossy().replace("\n", "\\n")}\"").join(" and ")
}

// A key, and those of its owners who haven't shared it. They don't all give it the same values.
pub data Clash { key: Key, uses: List<Use> }

// Whether somebody else gives one of this owner's keys other values, and neither has shared it.
pub spec fn is_clashing(sections: [Placed], settings: [Setting], owner: Name?) -> Bool {
  any mine in settings {
    mine.owner == owner and is_contested(sections, settings, mine)
  }
}

spec fn is_contested(sections: [Placed], settings: [Setting], mine: Setting) -> Bool {
  any theirs in settings { is_clash(sections, settings, mine, theirs) }
}

// Two owners may give a key different values only if one of those two shares it.
spec fn is_clash(sections: [Placed], settings: [Setting], mine: Setting, theirs: Setting) -> Bool {
  theirs.key == mine.key
    and not has_shared(sections, mine.owner, mine.key.name)
    and not has_shared(sections, theirs.owner, mine.key.name)
    and values_of(settings, theirs.owner, mine.key) != values_of(settings, mine.owner, mine.key)
}

spec fn values_of(settings: [Setting], owner: Name?, key: Key) -> List<List<u8>> {
  settings
    .filter(setting => setting.key == key)
    .filter(setting => setting.owner == owner)
    .map(setting => setting.value)
}

// The outside text shares nothing.
spec fn has_shared(sections: [Placed], owner: Name?, name: [u8]) -> Bool {
  any placed in sections {
    placed.section.header.name == owner and any key in placed.section.header.shared_keys {
      reading.key_name(reading.syntax_of(sections), key) == name
    }
  }
}

// The clash is real, and names just the owners who set its key without sharing it, each with its
// own values.
spec fn is_accurate(clash: Clash, sections: [Placed], settings: [Setting]) -> Bool {
  lists_owners(clash.uses, sections, settings, clash.key)
    and any use in clash.uses { use.values != clash.uses[0].values }
}

spec fn lists_owners(uses: [Use], sections: [Placed], settings: [Setting], key: Key) -> Bool {
  (every setting in settings {
    if setting.key == key and not has_shared(sections, setting.owner, key.name) {
      any use in uses { use.owner == setting.owner }
    }
  })
    and every use in uses {
      use.values == values_of(settings, use.owner, key)
        and not has_shared(sections, use.owner, key.name)
        and any setting in settings { setting.key == key and setting.owner == use.owner }
    }
}

pub spec fn Clash.involves(self, owner: Name?) -> Bool {
  any use in @uses { use.owner == owner }
}

spec fn is_complete(found: [Clash], sections: [Placed], settings: [Setting]) -> Bool {
  every setting in settings {
    if is_contested(sections, settings, setting) {
      any clash in found { clash.key == setting.key }
    }
  }
}

pub fn find_all(sections: [Placed], settings: [Setting]) -> List<Clash> {
  claim every clash in result { is_accurate(clash, sections, settings) }
  claim is_complete(result, sections, settings)

  shares = shares_of(sections)
  var found = List<Clash>()
  by_key = settings.group_by(setting => setting.key)
  for key, same_key in by_key {
    invariant every clash in found { is_accurate(clash, sections, settings) }
    invariant every setting in settings {
      if not _rest.has(setting.key) and is_contested(sections, settings, setting) {
        any clash in found { clash.key == setting.key }
      }
    }

    prove same_key == settings.filter(setting => setting.key == key)
    if same_key.size == 1 { continue }
    var uses = uses_of(same_key)
    uses.retain(use => not shares.has((use.owner, key.name)))
    prove lists_owners(uses, sections, settings, key)
    if uses.any(use => use.values != uses[0].values) { found.push(Clash { key, uses }) }
  }

  found
}

fn shares_of(sections: [Placed]) -> Set<(Name?, List<u8>)> {
  claim every share in result { has_shared(sections, share.0, share.1) }
  claim every placed in sections {
    every name in placed.section.header.shared_keys {
      result.has((placed.section.header.name, reading.key_name(reading.syntax_of(sections), name)))
    }
  }

  syntax = reading.syntax_of(sections)
  var shares = Set<(Name?, List<u8>)>()
  for placed in sections {
    header = placed.section.header
    for name in header.shared_keys { shares.add((header.name, reading.key_name(syntax, name))) }
  }

  shares
}

pub fn uses_of(same_key: [Setting]) -> List<Use> {
  claim every setting in same_key {
    any use in result { use.owner == setting.owner }
  }

  claim every use in result {
    use.values
        == same_key.filter(setting => setting.owner == use.owner).map(setting => setting.value)
      and any setting in same_key { setting.owner == use.owner }
  }

  var uses = List<Use>()
  for owner, owned in same_key.group_by(setting => setting.owner) {
    uses.push(Use { owner, values: owned.map(setting => setting.value) })
  }

  uses
}

// Clashes among other owners are theirs to settle, and don't hold this one up.
pub fn refuse_if_clashing(sections: [Placed], settings: [Setting], name: Name) {
  claim fails == is_clashing(sections, settings, name)

  var lines = List<Text>()
  found = find_all(sections, settings)
  for at, clash in found {
    invariant lines.is_empty() == every i in 0..at { not found[i].involves(name) }

    mine = clash.uses.first_where(use => use.owner == name) else continue
    spec lines_before = lines.size
    for done, other in clash.uses {
      invariant lines.size > lines_before
        or every i in 0..done { clash.uses[i].values == mine.values }

      if other.values == mine.values { continue }
      owner = keys.owner_text(other.owner)
      lines.push("  {owner} already sets {clash.key.text()} to {other.text()}, not {mine.text()}")
    }
  }

  if lines.is_empty() { return }
  advice = "If a key is meant to be repeated or overridden, pass --share KEY."
  fail Problem {
    kind: :clash,
    message: "section {name} has clashing settings:\n{lines.join("\n")}\n{advice}",
  }
}

// Whether the program that reads the file takes a key's first line or its last, an owner with no
// clash gets what it would have if it were alone, unless it or that line's owner shares the key.
pub proof fn nobody_is_overridden(sections: [Placed], settings: [Setting], mine: Setting) {
  require settings.has(mine), not has_shared(sections, mine.owner, mine.key.name)
  require not is_clashing(sections, settings, mine.owner)

  spec everyones = settings.filter(setting => setting.key == mine.key)
  spec first = everyones[0]
  spec last = everyones[everyones.size - 1]
  claim has_shared(sections, first.owner, mine.key.name)
    or first.value == values_of(settings, mine.owner, mine.key).first()
  claim has_shared(sections, last.owner, mine.key.name)
    or last.value == values_of(settings, mine.owner, mine.key).last()

  prove values_of(settings, first.owner, mine.key).first() == first.value
  prove values_of(settings, last.owner, mine.key).last() == last.value
}

// Whether two owners are found to clash doesn't depend on what anybody else has shared.
pub proof fn a_third_owner_has_no_say(
  sections: [Placed],
  reshared: [Placed],
  settings: [Setting],
  mine: Setting,
  theirs: Setting,
) {
  require settings.has(mine), settings.has(theirs), theirs.key == mine.key
  require every owner in [mine.owner, theirs.owner] {
    has_shared(sections, owner, mine.key.name) == has_shared(reshared, owner, mine.key.name)
  }

  claim sets_apart(find_all(sections, settings), mine, theirs)
    == sets_apart(find_all(reshared, settings), mine, theirs)
}

// Whether a clash over this key has both owners, with different values.
spec fn sets_apart(found: [Clash], mine: Setting, theirs: Setting) -> Bool {
  any clash in found {
    clash.key == mine.key and any first in clash.uses {
      first.owner == mine.owner and any second in clash.uses {
        second.owner == theirs.owner and second.values != first.values
      }
    }
  }
}
