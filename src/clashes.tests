// Tests the rules about clashes and headings against a model. Each line is drawn as what it means
// and then written out, so the model shares nothing with the code that reads lines.
import ./audit
import ./changes { Change }
import ./document
import ./problem { Problem }
import ./section { Header }
import ./helpers { Owner, Request, with_request, written_as }

table Heading | text: Str  | padded: Str {
  one         | "[one]"    | "[ one ]"
  two         | "[two]"    | "[ two ]"
  doubled     | "[[one]]"  | "[[one ]]"
  indexed     | "[one[0]]" | "[ one[0]]"
}

table Word | text: Str {
  lower    | "port"
  upper    | "Port"
}

table Value | text: Str {
  plain     | "80"
  quoted    | `"80"`
  remarked  | "80 # why"
  explained | "on # default = off"
  url       | "http://host:80/?a=1"
  command   | "run --port=80"
  tuned     | "80 backlog=5"
  assigning | `"a=1 b=2"`
}

table Form | indent: Str | separator: Str | end: Str {
  spaced   | ""          | " = "          | ""
  tight    | ""          | "="            | " \t"
  colon    | "  "        | ": "           | ""
  joined   | ""          | ":"            | ""
  apart    | ""          | " : "          | ""
  space    | ""          | " "            | " "
  tab      | "\t"        | "\t"           | ""
}

// `//` only begins a comment if a section uses it, which section c does.
table Filler | text: Str {
  blank      | " "
  hash       | "# port = 1"
  semicolon  | "  ;[two]"
  slashes    | "// old"
}

type Line = setting(Word, Value, Form) | heading(Heading, is_padded: Bool) | filler(Filler)
type Lines = List<Line> where it.size <= 5

fn Line.text(self) -> Text {
  match self {
    :setting(word, value, form) => "{form.indent}{word.text}{form.separator}{value.text}{form.end}"
    :heading(heading, true) => " {heading.padded} ; why"
    :heading(heading, false) => heading.text
    :filler(filler) => filler.text
  }
}

// A section, or with no owner, some of the outside text.
data Block { owner: Owner?, lines: Lines, shared: Word? = none }

fn Block.settings(self) -> Text { @lines.map(line => "{line.text()}\n").join("") }

fn Block.header(self, owner: Owner) -> Header {
  var header = Header { name: owner.name, comment: if owner == :c { "//" } else { "#" } }
  if @shared is some(word) { header.shared_keys.push(word.text.bytes) }
  header
}

// `changed` takes the place of its section's header.
fn file_of(blocks: [Block], changed: Header? = none) -> Text {
  blocks
    .map(block => match block.owner {
      some(owner) if changed is some(header) and header.name == owner.name =>
        written_as(header, block.settings())
      some(owner) => written_as(block.header(owner), block.settings())
      none => block.settings()
    })
    .join("")
}

// One setting, with its key as messages write it.
data Entry { owner: Owner?, key: Text, value: Text, is_shared: Bool }

fn entries_of(blocks: [Block]) -> List<Entry> {
  var entries = List<Entry>(), prefix = ""
  for block in blocks {
    for line in block.lines {
      (word, value) = match line {
        :setting(word, value, _) => (word.text, value.text)
        :filler(:slashes) if not has_slashes(blocks) => ("//", "old")
        :filler(_) => continue
        :heading(heading, _) => {
          prefix = "{heading.text} "
          continue
        }
      }

      is_shared = block.owner is not none and block.shared?.text == word
      entries.push(Entry { owner: block.owner, key: prefix + word, value, is_shared })
    }
  }

  entries
}

fn has_slashes(blocks: [Block]) -> Bool { blocks.any(block => block.owner == :c) }

fn values(entries: [Entry], of: Entry) -> Text {
  entries
    .filter(entry => entry.owner == of.owner and entry.key == of.key)
    .map(entry => "\"{entry.value}\"")
    .join(" and ")
}

fn clash(entries: [Entry], first: Entry, second: Entry) -> Bool {
  first.key == second.key
    and values(entries, first) != values(entries, second)
    and not (first.is_shared or second.is_shared)
}

fn owner_text(owner: Owner?) -> Text {
  if owner is some(known) { "section {known.name}" } else { "the text outside the sections" }
}

// What the owner has to be told about clashes, in any order.
fn blame(blocks: [Block], owner: Owner) -> List<Text> {
  entries = entries_of(blocks)
  var lines = List<Text>()
  for mine in entries.filter(entry => entry.owner == owner) {
    for theirs in entries.filter(entry => clash(entries, mine, entry)) {
      both = "{values(entries, theirs)}, not {values(entries, mine)}"
      lines.push_unique("  {owner_text(theirs.owner)} already sets {mine.key} to {both}")
    }
  }

  lines.sorted()
}

fn is_regrouping(before: [Block], after: [Block], owner: Owner) -> Bool {
  // A line that's a comment in either version isn't a setting that could be harmed.
  is_comment = has_slashes(before) or has_slashes(after)
  [was, now] = [entries_of(before), entries_of(after)].map(entries => {
    entries
      .filter(entry => entry.owner != owner and not (is_comment and entry.key.ends_with("//")))
      .map(entry => entry.key)
  }) else panic("there are two")

  was != now
}

// The heading above a section, if the section has a setting before any heading of its own.
fn heading_needed(blocks: [Block], owner: Owner, is_slash_comment: Bool) -> Text? {
  at = try blocks.find_where(block => block.owner == owner)
  first = try blocks[at].lines.first_where(line => {
    line is not :filler(_) or (line == :filler(:slashes) and not is_slash_comment)
  })

  if first is :heading(_, _) { return none }
  var above = "no heading"
  for line in blocks[..at].flat_map(block => block.lines) {
    if line is :heading(heading, _) { above = heading.text }
  }

  above
}

// What the owner has to be told if its own settings would change their heading.
fn own_regrouping(before: [Block], after: [Block], owner: Owner) -> Text? {
  is_comment = has_slashes(before) or has_slashes(after)
  was = try heading_needed(before, owner, is_comment)
  now = try heading_needed(after, owner, is_comment)
  if was == now { none } else { "from under {was} to under {now}," }
}

fn without_repeats(drawn: [Block]) -> List<Block> {
  var blocks = List<Block>()
  for block in drawn {
    if block.owner is none or blocks.all(other => other.owner != block.owner) { blocks.push(block) }
  }

  blocks
}

fn expect_outcome(before: [Block], change: Change, after: [Block], owner: Owner, force: Bool) {
  newline = if file_of(before).is_empty() { "\n" } else { each("\n", "\r\n") }
  contents = file_of(before).replace("\n", newline)
  told = blame(after, owner)
  if own_regrouping(before, after, owner) is some(headings) {
    expect changes.apply(contents, change, force) fails Problem { kind: :clash, message }
      and message.contains(headings)
  } else if is_regrouping(before, after, owner) {
    expect changes.apply(contents, change, force) fails Problem { kind: :clash, message }
      and message.ends_with("needs a [heading] of its own")
  } else if told.is_empty() {
    saved = file_of(after, if change is :set(header, _) { header } else { none })
    expect changes.apply(contents, change, force) == saved.replace("\n", newline).bytes
  } else {
    expect changes.apply(contents, change, force) fails Problem { kind: :clash, message }
      and message.lines().filter(line => line.starts_with("  ")).sorted().join("\n")
        == told.join("\n")
  }
}

fn expect_set(before: [Block], owner: Owner, new: Block, request: Request?, force: Bool) {
  header = with_request(new.header(owner), request)
  var after = before.filter(block => block.owner != owner)
  var at = before.find_where(block => block.owner == owner) else before.size
  match request {
    some(:before(other)) if after.find_where(block => block.owner == other) is some(found) =>
      at = min(at, found)
    some(:after(other)) if after.find_where(block => block.owner == other) is some(found) =>
      at = max(at, found + 1)
    else => {}
  }

  after.insert(at, new)
  expect_outcome(before, :set(header, new.settings().bytes), after, owner, force)
}

type Blocks = List<Block> where it.size <= 6

test "set refuses just the clashes that the model does, and blames the same owners" (
  drawn: Blocks,
  owner: Owner,
  lines: Lines,
  shared: Word?,
  request: Request?,
  force: Bool,
) {
  expect_set(without_repeats(drawn), owner, Block { owner, lines, shared }, request, force)
}

test "remove is only refused if others need the section's heading" (drawn: Blocks, owner: Owner) {
  before = without_repeats(drawn)
  after = before.filter(block => block.owner != owner)
  expect_outcome(before, :remove(owner.name), after, owner, false)
}

fn expect_report(blocks: [Block]) {
  entries = entries_of(blocks)
  var expected = List<Text>()
  for first in entries {
    var uses = List<Text>()
    for entry in entries.filter(entry => entry.key == first.key) {
      if not entries.any(other => clash(entries, entry, other)) { continue }
      uses.push_unique("{values(entries, entry)} by {owner_text(entry.owner)}")
    }

    if uses.size > 0 {
      expected.push_unique("{first.key} is set to {uses.join(", and to ")}")
    }
  }

  expect audit.problems(document.parse(file_of(blocks)))
    == expected.map(message => Problem { kind: :clash, message })
}

test "check reports just the keys that clash in the model" (drawn: Blocks) {
  expect_report(without_repeats(drawn))
}

// Sets one key to either of two values, and shares it or doesn't.
fn each_use(owner: Owner?) -> Block {
  line: Line = :setting(:lower, each(Value.plain, Value.quoted), :spaced)
  Block { owner, lines: [line], shared: if each(false, true) { :lower } else { none } }
}

test "however four owners set and share one key, each pair is judged by itself" {
  before = [each_use(none), each_use(:a), each_use(:b)]
  new = each_use(:c)
  expect_set(before, :c, new, none, false)
  expect_report(before[..] + [new])
}

test "wherever a section is moved, the heading that it relies on stays the same" {
  set_time_limit(120s)
  (one, two) = (Line.heading(:one, false), Line.heading(:two, false))
  port: Line = :setting(:lower, :plain, :spaced)
  bodies: List<Lines> = [[:filler(:hash)], [port], [one, port], [port, two]]
  headings: List<Lines> = [[], [one], [two], [:heading(:doubled, false)]]
  top = Block { owner: none, lines: each(headings[..2]) }
  mine = Block { owner: :a, lines: each(bodies) }
  other = Block { owner: :b, lines: each(headings) }
  new = Block { owner: :a, lines: each(bodies) }
  if each(true, false) {
    expect_set([top, mine, other], :a, new, :after(:b), true)
  } else {
    expect_set([top, other, mine], :a, new, :before(:b), true)
  }
}
