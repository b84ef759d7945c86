// What setting, removing or renaming a section does to a file's contents, and when that's refused.
import diff
import ./clashes
import ./document { Document, Placed }
import ./headings
import ./keys
import ./order
import ./overrides
import ./placement
import ./problem { Problem }
import ./regrouping
import ./renaming
import ./section { Header, Name, Section }
import ./splits

pub type Change =
  | set(header: Header, settings: List<u8>)
  | remove(name: Name)
  | rename(from: Name, to: Name)

// The section's name before the change.
spec fn Change.name(self) -> Name {
  match self {
    :set(header, _) => header.name
    :remove(name) | :rename(name, _) => name
  }
}

spec fn Change.new_name(self) -> Name {
  if self is :rename(_, to) { to } else { @name() }
}

// `force` is permission to discard hand edits of the section that's being changed.
pub fn apply(contents: [u8], change: Change, force: Bool) -> List<u8> {
  claim if succeeds {
    if document.parse(contents) returns current {
      document.parse(result) returns next and is_fair(current, next, change)
    }
  }

  // The file then has the section just as it was submitted, or no longer has it.
  claim if succeeds {
    document.parse(result) returns next and is_made(next.sections, change)
  }

  claim if succeeds {
    if document.parse(contents) returns current {
      document.parse(result) returns next and keeps_places(current.sections, next.sections, change)
    }
  }

  // Without permission, a section that was edited by hand is neither replaced nor removed.
  claim if succeeds and not force {
    if document.parse(contents) returns current {
      every placed in current.sections {
        if placed.section.header.name == change.name() { placed.section.is_intact() }
      }
    }
  }

  // Nor does one that was commented out come back.
  claim if succeeds and not force {
    if document.parse(contents) returns current and current.has_commented_out(change.new_name()) {
      document.parse(result) returns next and next.find(change.new_name()) is none
    }
  }

  // A file that's already as a `set` or a `rename` asks is left alone.
  claim if succeeds {
    if document.parse(contents) returns current and is_settled(current, change) {
      result == contents
    }
  }

  // A `set` harms nobody's settings, and puts no section inside a value of the outside text.
  claim if succeeds and change is :set(header, _) {
    if document.parse(contents) returns current {
      document.parse(result) returns next
        and does_no_harm(current, next, header.name, header.scope is not none)
        and splits.splits_no_value(current, next, header)
    }
  }

  // A `remove` harms nobody's settings either.
  claim if succeeds and change is :remove(name) {
    if document.parse(contents) returns current {
      document.parse(result) returns next and does_no_harm(current, next, name, false)
    }
  }

  // A rename changes nothing but the name, and leaves a good order good.
  claim if succeeds and change is :rename(from, to) {
    if document.parse(contents) returns current {
      document.parse(result) returns next
        and renaming.is_renamed(current.sections, next.sections, from, to)
        and (if order.honors_requests(current.sections) { order.honors_requests(next.sections) })
    }
  }

  proof document.reading_and_writing_changes_no_byte(contents)
  current = document.parse(contents)
  match change {
    :set(header, settings) =>
      set_section(current, header, settings, force, document.newline_of(contents))
    :remove(name) => remove_section(current, name, force)
    :rename(from, to) => rename_section(current, from, to)
  }
}

// Each of these three returns the new file's contents. If there are several reasons to refuse, the
// user is told the first, so the order of the steps matters.
fn set_section(
  current: Document,
  header: Header,
  settings: List<u8>,
  force: Bool,
  newline: [u8],
) -> List<u8> {
  proved require section.is_newline(newline) and document.has_distinct_names(current.sections)
  spec change = Change.set(header, settings)
  claim if succeeds and is_settled(current, change) { result == current.render() }
  claim if succeeds {
    document.parse(result) returns next
      and is_made(next.sections, change)
      and keeps_places(current.sections, next.sections, change)
  }

  new = Section.new(header, body_of(settings), newline)
  prove if is_made(current.sections, change) { current.sections_with(new) == current.sections }

  headings.refuse_if_holding_heading(current, new)
  if not force {
    refuse_if_edited(current, header.name, new.bytes)
    refuse_if_commented_out(current, header.name)
  }

  headings.refuse_if_mixing_syntaxes(current, header)
  (written, next) = read_back(current.with_sections(placement.arranged_with(current, new)))
  splits.refuse_if_splitting(current, next, header)
  refuse_if_harming(current, next, header.name, header.scope is not none)
  written
}

fn remove_section(current: Document, name: Name, force: Bool) -> List<u8> {
  proved require document.has_distinct_names(current.sections)
  claim if succeeds {
    document.parse(result) returns next
      and keeps_places(current.sections, next.sections, :remove(name))
  }

  if not force { refuse_if_edited(current, name, []) }
  others = current.sections.filter(placed => placed.section.header.name != name)
  (written, next) = read_back(current.with_sections(others))
  refuse_if_harming(current, next, name, false)
  written
}

// A rename leaves every setting and heading as it was, so it can't harm any.
fn rename_section(current: Document, from: Name, to: Name) -> List<u8> {
  proved require document.has_distinct_names(current.sections)

  (written, _) = read_back(renaming.renamed(current, from, to))
  written
}

pub proof fn repeating_a_set_changes_nothing(
  contents: [u8],
  change: Change,
  force: Bool,
  force_again: Bool,
) {
  require change is :set(_, _)
  claim if apply(contents, change, force) returns once {
    if apply(once, change, force_again) returns twice { twice == once }
  }
}

pub proof fn repeating_a_rename_changes_nothing(contents: [u8], from: Name, to: Name) {
  claim if apply(contents, :rename(from, to), false) returns once {
    if apply(once, :rename(from, to), false) returns twice { twice == once }
  }
}

// `show` prints the body of the section that `find` gives it.
pub proof fn a_renamed_section_shows_the_same(contents: [u8], from: Name, to: Name) {
  claim if document.parse(contents) returns current
      and current.find(from) is some(at)
      and apply(contents, :rename(from, to), false) returns written {
    document.parse(written) returns next
      and next.find(from) is none
      and next.find(to) == at
      and next.sections[at].section.body() == current.sections[at].section.body()
  }
}

// An upgrade is a `rename`, and then a `set` under the new name.
pub proof fn an_upgrade_turns_nothing_on(
  contents: [u8],
  from: Name,
  header: Header,
  settings: List<u8>,
) {
  claim if document.parse(contents) returns current
      and current.has_commented_out(from)
      and current.find(header.name) is none
      and apply(contents, :rename(from, header.name), false) returns written {
    written == contents and not (apply(contents, :set(header, settings), false) returns _)
  }
}

spec fn is_settled(file: Document, change: Change) -> Bool {
  match change {
    :set(header, _) => is_made(file.sections, change)
      and order.honors_requests(file.sections)
      and not placement.is_misplaced(file, header.name)
    :remove(_) => false
    :rename(_, _) => is_made(file.sections, change)
  }
}

// The new file's contents, and what the next run will make of them.
fn read_back(take planned: Document) -> (List<u8>, Document) {
  written = planned.render()
  reread = document.parse(written) catch damage {
    // A byte order mark from further down starts to count if it ends up first.
    if not document.has_byte_order_mark(written) { panic("the new file's markers are damaged") }
    fail Problem {
      kind: :damaged,
      message: "this would leave the file damaged: {damage.message()}",
    }
  }

  if not reread.is_same_file(planned) { panic("the new file doesn't read back as it was meant to") }
  (written, reread)
}

// `parse` refuses a file that has a name twice, so no stale copy of the section is left either.
spec fn is_made(sections: [Placed], change: Change) -> Bool {
  match change {
    :set(header, settings) => any placed in sections {
      placed.section.header == header
        and placed.section.holds(section.lines_of(settings))
        and placed.section.is_intact()
    }
    :remove(name) | :rename(name, _) => every placed in sections {
      placed.section.header.name != name
    }
  }
}

// What everybody else who uses the file can count on.
spec fn is_fair(current: Document, next: Document, change: Change) -> Bool {
  keeps_outside(current, next)
    and order.keeps_others(current.sections, next.sections, change.name())
    and order.keeps_others(next.sections, current.sections, change.new_name())
    and (if change is :set(_, _) { order.honors_requests(next.sections) })
}

// Not a byte of the outside text changes. The exception is in a file with no final newline, where
// the last outside line gains its ending when a section is put after it, and may lose it when that
// section goes.
spec fn keeps_outside(current: Document, next: Document) -> Bool {
  (was, now) = (current.outside_as_written(), next.outside_as_written())
  if not current.lacks_final_newline { return now == was and not next.lacks_final_newline }
  match (current.ends_with_section(), next.ends_with_section()) {
    (false, true) => was == document.without_final_newline(now)
    (true, false) => now == was or now == document.without_final_newline(was)
    else => now == was
  }
}

// The other sections keep their order and their places in the outside text, unless that leaves no
// room for the one that's set. Even then, none of them moves down past any outside text.
spec fn keeps_places(before: [Placed], after: [Placed], change: Change) -> Bool {
  if change is :rename(from, to) { return renaming.is_renamed(before, after, from, to) }
  others = order.all_but(before, change.name())
  is_crowded = change is :set(header, _) and not order.has_room(others, header)
  (is_crowded or order.all_but(after, change.name()) == others)
    and order.others_only_rise(before, after, change.name())
}

// What every setting can count on, once the section `name` has been set or removed.
spec fn does_no_harm(current: Document, next: Document, name: Name, asks_for_place: Bool) -> Bool {
  settings = keys.all_settings(next)
  (before, after) = regrouping.settings_of_both(current, next)

  // The section is under the heading that it asked for, and no other is taken from its own.
  headings.keeps_headings(current, next, name)
    // Nobody else's setting ends up under another heading.
    and regrouping.keeps_keys(before, after, name)
    // Nor do the section's own, while they rely on the heading above it, unless it asks for one.
    and (asks_for_place or regrouping.keeps_own_heading(before, after, name))
    // Nobody else sets one of the section's keys differently, unless one of the two shares it.
    and not clashes.is_clashing(next.sections, settings, name)
    // Nobody else's section is lifted above an outside line that it overrides.
    and overrides.keeps_overrides(current.sections, next.sections, settings, name)
}

fn refuse_if_harming(current: Document, next: Document, name: Name, asks_for_place: Bool) {
  proved require document.has_distinct_names(current.sections)
  proved require document.has_distinct_names(next.sections)
  claim if succeeds { does_no_harm(current, next, name, asks_for_place) }

  headings.refuse_if_displacing(current, next, name)
  regrouping.refuse_if_regrouping(current, next, name, asks_for_place)
  settings = keys.all_settings(next)
  clashes.refuse_if_clashing(next.sections, settings, name)
  overrides.refuse_if_lifting(current.sections, next.sections, settings, name)
}

// A marker among the settings would end the section early, or pose as another owner's.
fn body_of(settings: [u8]) -> List<[u8]> {
  lines = section.bare_lines(settings)
  if lines.find_where(line => section.parse_marker(line) is not none) is some(at) {
    fail Problem { kind: :bad_input, message: "line {at + 1} of the settings is a section marker" }
  }

  lines
}

// `replacement` is the bytes that would take the place of the section, if the file has it.
fn refuse_if_edited(current: Document, name: Name, replacement: [u8]) {
  existing = current.sections[current.find(name) else return].section
  if not existing.is_edited() { return }
  lost = diff.unified(existing.bytes, replacement, 3).utf8_lossy()
  advice = "was edited by hand. With --force, it would change like this:"
  fail Problem {
    kind: :edited,
    message: "section {name} {advice}\n{lost.replace("\r\n", "\n").trim_end()}",
  }
}

fn refuse_if_commented_out(current: Document, name: Name) {
  if not current.has_commented_out(name) { return }
  advice = "With --force, it would be added again."
  fail Problem { kind: :edited, message: "section {name} was commented out by hand. {advice}" }
}
