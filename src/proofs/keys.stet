// Lemmas about a list of clashes.
part of keys

pub proof fn owner_is_involved(
  found: [Clash],
  sections: [Placed],
  settings: [Setting],
  owner: Name?,
) {
  require is_complete(found, sections, settings)
  require every clash in found { is_accurate(clash, sections, settings) }
  claim is_clashing(sections, settings, owner) == any clash in found { clash.involves(owner) }

  prove every clash in found {
    if clash.involves(owner) { is_clashing(sections, settings, owner) }
  } by {
    involved_is_clashing(clash, sections, settings, owner)
  }

  prove every mine in settings {
    if mine.owner == owner and is_contested(sections, settings, mine) {
      any clash in found { clash.involves(owner) }
    }
  } by {
    if found.first_where(clash => clash.key == mine.key) is some(clash) {
      prove clash.involves(owner)
    }
  }
}

proof fn involved_is_clashing(clash: Clash, sections: [Placed], settings: [Setting], owner: Name?) {
  require is_accurate(clash, sections, settings), clash.involves(owner)
  claim is_clashing(sections, settings, owner)

  if clash.uses.first_where(use => use.owner == owner) is some(mine) {
    prove any other in clash.uses { other.values != mine.values }
    prove any theirs in settings {
      theirs.key == clash.key
        and values_of(settings, theirs.owner, clash.key) != values_of(settings, owner, clash.key)
    }
  }
}
