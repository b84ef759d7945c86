// Tests that nobody else's `set` changes which of a section and an outside line comes last, where
// they disagree.
import ./changes { Change }
import ./document
import ./problem { Problem }
import ./section { Header, Name }
import ./helpers { written_as }

type Word = port | user
data Entry { word: Word, value: Bool }
type Entries = List<Entry> where it.size <= 3

fn text_of(entries: [Entry]) -> Text {
  entries.map(entry => "{entry.word.name}={entry.value}\n").join("")
}

fn values(entries: [Entry], word: Word) -> List<Bool> {
  entries.filter(entry => entry.word == word).map(entry => entry.value)
}

// Lines that give the same values in the same order agree, whichever come last.
fn is_at_stake(mine: [Entry], lines: [Entry], word: Word) -> Bool {
  (own, theirs) = (values(mine, word), values(lines, word))
  own != theirs and own.any(value => theirs.has(not value))
}

fn sharing(name: Name, before: List<Name> = [], after: List<Name> = []) -> Header {
  Header { name, before, after, shared_keys: Word.all.map(word => copy word.name.bytes) }
}

test "another's set lifts a section past just the outside lines that agree with it" (
  top: Entries,
  between: Entries,
  bottom: Entries,
  mine: Entries,
) {
  set_time_limit(120s)

  // Either c's requests lift b, or b was moved by hand and any set puts it back.
  (b_header, c_header) = each(
    (sharing("b"), sharing("c", before: ["a"], after: ["b"])),
    (sharing("b", before: ["a"]), sharing("c", before: ["a"], after: ["b"])),
    (sharing("b", before: ["a"]), sharing("c")),
  )

  (a, b, c) =
    (written_as(sharing("a"), ""), written_as(b_header, text_of(mine)), written_as(c_header, ""))
  contents = "{text_of(top)}{a}{text_of(between)}{b}{text_of(bottom)}"
  change: Change = :set(c_header, [])
  at_stake = Word.all.filter(word => is_at_stake(mine, between, word))
  if at_stake.is_empty() {
    (lifted, last) = if c_header.before.is_empty() { (b, c) } else { (b + c, "") }
    expect changes.apply(contents, change, false).utf8()
      == "{text_of(top)}{lifted}{a}{text_of(between)}{text_of(bottom)}{last}"
  } else {
    expect changes.apply(contents, change, true) fails Problem { kind: :clash, message }
      and message.contains("section b ")
      and at_stake.any(word => message.contains(word.name))
  }

  own = sharing("b", before: ["a"])
  expect changes.apply(contents, :set(own, text_of(mine).bytes), false).utf8()
    == "{text_of(top)}{written_as(own, text_of(mine))}{a}{text_of(between)}{text_of(bottom)}"
}

// What a program that takes a key's last line would get from this section and the outside text.
fn last_value(contents: [u8], name: Name, word: Word) -> List<u8>? {
  file = document.parse(contents)
  placed = file.sections[try file.find(name)]
  text =
    concat([file.outside[..placed.offset], placed.section.bytes, file.outside[placed.offset..]])
  copy try text.lines().last_where(line => line.starts_with("{word.name}="))
}

type Owner = a | b | c | d
data Submission { owner: Owner, entries: Entries, before: Owner, after: Owner }
type History = List<Submission> where it.size <= 6

test "in any history, a section's value stays in force until its own next set" (
  start: [(Entry, Entry); 4],
  history: History,
) {
  set_time_limit(120s)
  var contents = List<u8>()
  for at, (line, own) in start {
    contents.extend(text_of([line]) + written_as(sharing(Owner.all[at].name), text_of([own])))
  }

  for step in history {
    var header = sharing(step.owner.name)
    if step.before != step.owner { header.before.push(step.before.name) }
    if step.after != step.owner { header.after.push(step.after.name) }
    change: Change = :set(header, text_of(step.entries).bytes)
    saved = changes.apply(contents, change, true) catch Problem(_) { continue }
    for other in Owner.all.filter(other => other != step.owner) {
      for word in Word.all {
        expect last_value(saved, other.name, word) == last_value(contents, other.name, word)
      }
    }

    contents = saved
  }
}

test "the lines that a section passes are read as they are for clashes" {
  between: Change = :set(Header { name: "c", before: ["a"], after: ["b"] }, [])
  (a, b) = (written_as(sharing("a"), ""), written_as(sharing("b"), "[db]\nport=81"))
  contents = "{a}[db]\nport=80\n{b}"
  expect changes.apply(contents, between, true) fails Problem { kind: :clash, message }
    and message.contains("sets [db] port differently")
  expect changes.apply("{a}[web]\nport=80\n{b}", between, false).starts_with(b)

  ssh = written_as(Header { ..sharing("b"), syntax: :ssh }, "port 81")
  expect changes.apply("{a}Port=80\n{ssh}", between, true) fails Problem { kind: :clash, .. }
}
