// What setting, removing or renaming a section does to a file's contents, and when that's refused.
import diff
import ./clashes
import ./document { Document, Placed }
import ./headings
import ./keys
import ./order
import ./overrides
import ./placement
import ./problem { Problem }
import ./reading
import ./regrouping
import ./renaming
import ./section { Header, Name, Section }
import ./splits

pub type Change =
  | set(header: Header, settings: List<u8>)
  | remove(name: Name)
  | rename(from: Name, to: Name)

// The section's name before the change.
fn Change.name(self) -> Name {
  match self {
    :set(header, _) => header.name
    :remove(name) | :rename(name, _) => name
  }
}

spec fn Change.new_name(self) -> Name {
  if self is :rename(_, to) { to } else { @name() }
}

fn Change.is_rename(self) -> Bool { self is :rename(_, _) }

fn Change.asks_for_place(self) -> Bool { self is :set(header, _) and header.scope is not none }

// `force` is permission to discard hand edits of the section that's being changed.
pub fn apply(contents: [u8], change: Change, force: Bool) -> List<u8> {
  claim if succeeds {
    if document.parse(contents) returns current {
      document.parse(result) returns next and is_fair(current, next, change)
    }
  }

  // The file then has the section just as it was submitted, or no longer has it.
  claim if succeeds {
    document.parse(result) returns next and is_made(next.sections, change)
  }

  claim if succeeds {
    if document.parse(contents) returns current {
      document.parse(result) returns next and keeps_places(current.sections, next.sections, change)
    }
  }

  // A rename changes nothing but the name, and leaves a good order good.
  claim if succeeds and change is :rename(from, to) {
    if document.parse(contents) returns current {
      document.parse(result) returns next
        and renaming.is_renamed(current.sections, next.sections, from, to)
        and (if order.honors_requests(current.sections) { order.honors_requests(next.sections) })
    }
  }

  // The section is under the heading that it asked for, and no other is taken from its own.
  claim if succeeds and not change.is_rename() {
    if document.parse(contents) returns current {
      document.parse(result) returns next and headings.keeps_headings(current, next, change.name())
    }
  }

  // No section is put inside a value of the outside text.
  claim if succeeds and change is :set(header, _) {
    if document.parse(contents) returns current {
      document.parse(result) returns next and splits.splits_no_value(current, next, header)
    }
  }

  // Nobody else sets one of the section's keys differently, unless one of the two shares it.
  claim if succeeds and not change.is_rename() {
    document.parse(result) returns next
      and not clashes.is_clashing(next.sections, keys.all_settings(next), change.name())
  }

  // Nobody else's section is lifted above an outside line that it overrides.
  claim if succeeds and not change.is_rename() {
    if document.parse(contents) returns current {
      document.parse(result) returns next
        and overrides.keeps_overrides(
          current.sections,
          next.sections,
          keys.all_settings(next),
          change.name(),
        )
    }
  }

  // Nobody else's setting ends up under another heading.
  claim if succeeds and not change.is_rename() {
    if document.parse(contents) returns current {
      document.parse(result) returns next
        and regrouping.keeps_keys(
          regrouping.settings_of_both(current, next).0,
          regrouping.settings_of_both(current, next).1,
          change.name(),
        )
    }
  }

  // Nor do the section's own, while they rely on the heading above it, unless it asks for one.
  claim if succeeds and not change.is_rename() and not change.asks_for_place() {
    if document.parse(contents) returns current {
      document.parse(result) returns next
        and regrouping.keeps_own_heading(
          regrouping.settings_of_both(current, next).0,
          regrouping.settings_of_both(current, next).1,
          change.name(),
        )
    }
  }

  // Without permission, a section that was edited by hand is neither replaced nor removed.
  claim if succeeds and not force {
    if document.parse(contents) returns current {
      every placed in current.sections {
        if placed.section.header.name == change.name() { placed.section.is_intact() }
      }
    }
  }

  // Nor does one that was commented out come back.
  claim if succeeds and not force {
    if document.parse(contents) returns current and current.has_commented_out(change.new_name()) {
      document.parse(result) returns next and next.find(change.new_name()) is none
    }
  }

  // A file that's already as a `set` or a `rename` asks is left alone.
  claim if succeeds {
    if document.parse(contents) returns current and is_settled(current, change) {
      result == contents
    }
  }

  proof document.reading_and_writing_changes_no_byte(contents)
  current = document.parse(contents)
  (written, next) = read_back(changed(current, change, force, document.newline_of(contents)))

  // A rename leaves every setting and heading as it was, so it can't cause any of these.
  if change.is_rename() { return written }
  if change is :set(header, _) { splits.refuse_if_splitting(current, next, header) }
  headings.refuse_if_displacing(current, next, change.name())
  regrouping.refuse_if_regrouping(current, next, change.name(), change.asks_for_place())
  settings = keys.all_settings(next)
  clashes.refuse_if_clashing(next.sections, settings, change.name())
  overrides.refuse_if_lifting(current.sections, next.sections, settings, change.name())
  written
}

pub proof fn repeating_a_set_changes_nothing(
  contents: [u8],
  change: Change,
  force: Bool,
  force_again: Bool,
) {
  require change is :set(_, _)
  claim if apply(contents, change, force) returns once {
    if apply(once, change, force_again) returns twice { twice == once }
  }
}

pub proof fn repeating_a_rename_changes_nothing(contents: [u8], from: Name, to: Name) {
  claim if apply(contents, :rename(from, to), false) returns once {
    if apply(once, :rename(from, to), false) returns twice { twice == once }
  }
}

// `show` prints the body of the section that `find` gives it.
pub proof fn a_renamed_section_shows_the_same(contents: [u8], from: Name, to: Name) {
  claim if document.parse(contents) returns current
      and current.find(from) is some(at)
      and apply(contents, :rename(from, to), false) returns written {
    document.parse(written) returns next
      and next.find(from) is none
      and next.find(to) == at
      and next.sections[at].section.body() == current.sections[at].section.body()
  }
}

// An upgrade is a `rename`, and then a `set` under the new name.
pub proof fn an_upgrade_turns_nothing_on(
  contents: [u8],
  from: Name,
  header: Header,
  settings: List<u8>,
) {
  claim if document.parse(contents) returns current
      and current.has_commented_out(from)
      and current.find(header.name) is none
      and apply(contents, :rename(from, header.name), false) returns written {
    written == contents and not (apply(contents, :set(header, settings), false) returns _)
  }
}

spec fn is_settled(file: Document, change: Change) -> Bool {
  if change.is_rename() { return is_made(file.sections, change) }
  change is :set(header, _)
    and is_made(file.sections, change)
    and order.honors_requests(file.sections)
    and not placement.is_misplaced(file, header.name)
}

// The new file's contents, and what the next run will make of them.
fn read_back(take planned: Document) -> (List<u8>, Document) {
  written = planned.render()
  reread = document.parse(written) catch damage {
    // A byte order mark from further down starts to count if it ends up first.
    if not document.has_byte_order_mark(written) { panic("the new file's markers are damaged") }
    fail Problem {
      kind: :damaged,
      message: "this would leave the file damaged: {damage.message()}",
    }
  }

  if not reread.is_same_file(planned) { panic("the new file doesn't read back as it was meant to") }
  (written, reread)
}

// `parse` refuses a file that has a name twice, so no stale copy of the section is left either.
spec fn is_made(sections: [Placed], change: Change) -> Bool {
  match change {
    :set(header, settings) => any placed in sections {
      placed.section.header == header
        and placed.section.holds(section.lines_of(settings))
        and placed.section.is_intact()
    }
    :remove(name) | :rename(name, _) => every placed in sections {
      placed.section.header.name != name
    }
  }
}

// What everybody else who uses the file can count on.
spec fn is_fair(current: Document, next: Document, change: Change) -> Bool {
  keeps_outside(current, next)
    and order.keeps_others(current.sections, next.sections, change.name())
    and order.keeps_others(next.sections, current.sections, change.new_name())
    and (if change is :set(_, _) { order.honors_requests(next.sections) })
}

// Not a byte of the outside text changes. The exception is in a file with no final newline, where
// the last outside line gains its ending when a section is put after it, and may lose it when that
// section goes.
spec fn keeps_outside(current: Document, next: Document) -> Bool {
  (was, now) = (current.outside_as_written(), next.outside_as_written())
  if not current.lacks_final_newline { return now == was and not next.lacks_final_newline }
  match (current.ends_with_section(), next.ends_with_section()) {
    (false, true) => was == document.without_final_newline(now)
    (true, false) => now == was or now == document.without_final_newline(was)
    else => now == was
  }
}

// The other sections keep their order and their places in the outside text, unless that leaves no
// room for the one that's set. Even then, none of them moves down past any outside text.
spec fn keeps_places(before: [Placed], after: [Placed], change: Change) -> Bool {
  if change is :rename(from, to) { return renaming.is_renamed(before, after, from, to) }
  others = order.all_but(before, change.name())
  is_crowded = change is :set(header, _) and not order.has_room(others, header)
  (is_crowded or order.all_but(after, change.name()) == others)
    and order.others_only_rise(before, after, change.name())
}

fn changed(current: Document, change: Change, force: Bool, newline: [u8]) -> Document {
  proved require section.is_newline(newline) and document.has_distinct_names(current.sections)
  claim if succeeds { is_fair(current, result, change) }
  claim if succeeds { is_made(result.sections, change) }
  claim if succeeds and is_settled(current, change) { result == current }
  claim if succeeds { keeps_places(current.sections, result.sections, change) }
  claim if succeeds and change.is_rename() and order.honors_requests(current.sections) {
    order.honors_requests(result.sections)
  }

  claim if succeeds and not force {
    every placed in current.sections {
      if placed.section.header.name == change.name() { placed.section.is_intact() }
    }
  }

  claim if succeeds and not force and current.has_commented_out(change.new_name()) {
    result.find(change.new_name()) is none
  }

  claim if succeeds and change is :rename(from, to) and current.has_commented_out(from) {
    current.find(to) is not none or current.has_commented_out(to)
  }

  replacement = match change {
    :set(header, settings) => some(Section.new(header, body_of(settings), newline))
    :remove(_) => none
    :rename(from, to) => return renaming.renamed(current, from, to)
  }

  if replacement is some(new) { headings.refuse_if_holding_heading(current, new) }

  for placed in current.sections {
    if placed.section.header.name == change.name() and not force {
      refuse_if_edited(placed.section, replacement)
    }
  }

  if change is :set(header, _) and not force { refuse_if_commented_out(current, header.name) }

  sections = if replacement is some(new) {
    prove if is_made(current.sections, change) { current.sections_with(new) == current.sections }
    headings.refuse_if_mixing_syntaxes(current, new.header)
    placement.arranged_with(current, new)
  } else {
    current.sections.filter(placed => placed.section.header.name != change.name())
  }

  current.with_sections(sections)
}

// A marker among the settings would end the section early, or pose as another owner's.
fn body_of(settings: [u8]) -> List<[u8]> {
  lines = section.bare_lines(settings)
  if lines.find_where(line => section.parse_marker(line) is not none) is some(at) {
    fail Problem { kind: :bad_input, message: "line {at + 1} of the settings is a section marker" }
  }

  lines
}

fn refuse_if_edited(existing: Section, replacement: Section?) {
  if not existing.is_edited() { return }
  lost = diff.unified(existing.bytes, replacement?.bytes else [], 3).utf8_lossy()
  advice = "was edited by hand. With --force, it would change like this:"
  fail Problem {
    kind: :edited,
    message: "section {existing.header.name} {advice}\n{lost.replace("\r\n", "\n").trim_end()}",
  }
}

fn refuse_if_commented_out(current: Document, name: Name) {
  if not current.has_commented_out(name) { return }
  advice = "With --force, it would be added again."
  fail Problem { kind: :edited, message: "section {name} was commented out by hand. {advice}" }
}
