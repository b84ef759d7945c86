// Tests that no section is put inside a value of the outside text. Each setting is drawn as what it
// means, so the model shares no reading with the code.
import ./audit
import ./changes { Change }
import ./document
import ./problem { Problem }
import ./section { Header, Scope }
import ./helpers { Owner, Request, with_request, written_as }

type Meaning = heading | setting | continued | comment | blank

// A form of several lines is one value.
table Form          | meaning: Meaning | text: Str {
  db                | :heading         | "[db]"
  web               | :heading         | "[web] # \\"
  setting           | :setting         | "x = a\\b"
  continued         | :continued       | "run = a \\"
  backslash         | :continued       | "\\"
  comment           | :comment         | "# a"
  continued_comment | :comment         | "; a \\"
  blank             | :blank           | ""
  array             | :setting         | "x = [\n  [\"]\"], # [\n\n[db]\n]"
  continued_array   | :continued       | "x = [\n] \\"
  string            | :setting         | "x = \"\"\"\n[web]\na \\\n# b\"\"\""
  raw_string        | :setting         | "x: '''\n[db]\n\\'''"
  indented          | :setting         | "x =\n  [db]\n\t# a"
  empty             | :setting         | "x ="
  unclosed          | :setting         | "x = [1,"
}

data Row { text: Str, form: Form, is_last: Bool }
type Forms = List<Form> where it.size <= 6

fn rows_of(forms: [Form]) -> List<Row> {
  var rows = List<Row>()
  for form in forms {
    lines = form.text.split('\n').list()
    for at, text in lines { rows.push(Row { text, form, is_last: at == lines.size - 1 }) }
  }

  rows
}

fn text_of(rows: [Row]) -> Text { rows.map(row => "{row.text}\n").join("") }

// A place is how many rows are above it.
fn is_inside(rows: [Row], place: Int) -> Bool {
  row = rows[..place].last_where(row => row.form.meaning != :comment) else return false
  not row.is_last or row.form.meaning == :continued
}

// The nearest place from here down that's outside every value, unless it's under another heading.
fn place_below(rows: [Row], start: Int) -> Int? {
  var place = start
  while is_inside(rows, place) {
    if (try rows.get(place)).form.meaning == :heading { return none }
    place += 1
  }

  place
}

type Wish = nothing | global | db
data Owned { owner: Owner, wish: Wish, request: Request? = none }

fn Owned.header(self) -> Header {
  scope: Scope? = match @wish {
    :nothing => none
    :global => :global
    :db => :under("[db]".bytes)
  }

  with_request(Header { name: @owner.name, scope }, @request)
}

fn Owned.change(self) -> Change { :set(@header(), []) }

fn file_of(rows: [Row], place: Int, owned: Owned) -> Text {
  text_of(rows[..place]) + written_as(owned.header(), "") + text_of(rows[place..])
}

// Where a section would go if every value were one line.
fn end_of_block(rows: [Row], wish: Wish) -> Int? {
  if wish == :nothing { return rows.size }
  start = if wish == :global { 0 } else { (try rows.find_where(row => row.form == :db)) + 1 }
  block = rows[start..].split_where(row => row.form.meaning == :heading)[0]
  start + (block.find_last_where(row => row.form.meaning is not :comment | :blank) else -1) + 1
}

test "a new section goes below the whole of its block's last value, or is refused" (forms: Forms) {
  set_time_limit(120s)
  (rows, newline) = (rows_of([Form.comment] + forms[..]), each("\n", "\r\n"))
  mine = Owned { owner: :a, wish: each(Wish.all) }
  contents = text_of(rows).replace("\n", newline)
  if end_of_block(rows, mine.wish) is some(end) and place_below(rows, end) is some(place) {
    expect changes.apply(contents, mine.change(), false).utf8()
      == file_of(rows, place, mine).replace("\n", newline)
  } else {
    expect changes.apply(contents, mine.change(), true) fails Problem { kind, .. }
      and kind.exit_code == 8
  }
}

// Each section that's inside a value, with its place.
fn sections_inside(rows: [Row], contents: [u8]) -> List<(Header, Int)> {
  file = document.parse(contents)
  file.sections
    .map(placed => (placed.section.header, file.outside[..placed.offset].count(c => c == '\n')))
    .filter(((_, place)) => is_inside(rows, place))
}

fn expect_report(rows: [Row], contents: [u8]) {
  reported = audit.problems(document.parse(contents))
    .filter(found => found.kind == :contradiction and found.message.contains("inside a value"))
    .map(found => found.message.words().list()[1].bytes.utf8_lossy())
  asking = sections_inside(rows, contents).filter(((header, _)) => header.scope is not none)
  expect reported == asking.map(((header, _)) => "{header.name}")
}

// Only a section that was there already may be inside a value, and not the one that was set if it
// has asked for a place.
fn expect_no_split(rows: [Row], before: [u8], after: [u8], changed: Owner) {
  for (now, place) in sections_inside(rows, after) {
    expect sections_inside(rows, before).any(((was, old_place)) => {
      was.name == now.name
        and old_place == place
        and (now.name != changed.name or (was.scope is none and now.scope is none))
    })
  }
}

type History = List<Owned> where it.size <= 5

test "no set puts a section inside a value, wherever the others are" (
  forms: Forms,
  pasted: [(Wish, u8); 2],
  history: History,
) {
  set_time_limit(120s)
  rows = rows_of(forms)
  places = pasted.map(((_, at)) => Int(at) % (rows.size + 1)).sorted()
  var contents = concat([
    file_of(rows[..places[1]], places[0], Owned { owner: :a, wish: pasted[0].0 }),
    file_of(rows[places[1]..], 0, Owned { owner: :b, wish: pasted[1].0 }),
  ])

  for owned in history {
    expect_report(rows, contents)
    saved = changes.apply(contents, owned.change(), false) catch Problem(_) { continue }
    expect_no_split(rows, contents, saved, owned.owner)
    expect changes.apply(saved, owned.change(), false) == saved
    contents = saved
  }
}

test "a section that has to pass one inside a value goes just past that value" (
  forms: Forms,
  at: u8,
) {
  set_time_limit(120s)
  rows = rows_of(forms)
  start = Int(at) % (rows.size + 1)
  is_before = each(true, false)
  mine = Owned {
    owner: :a,
    wish: :nothing,
    request: if is_before { :before(:b) } else { :after(:b) },
  }

  (other, marked) = (Owned { owner: :b, wish: :nothing }, written_as(mine.header(), ""))
  rest = file_of(rows, start, other)
  contents = if is_before { rest } else { marked + rest }
  below = place_below(rows, start) else {
    expect changes.apply(contents, mine.change(), true) fails Problem { kind, message }
      and kind.exit_code == 8
      and message.contains("add a blank line")
    return
  }

  var above = start
  while is_inside(rows, above) { above -= 1 }
  expected = if is_before {
    text_of(rows[..above]) + marked + file_of(rows[above..], start - above, other)
  } else {
    file_of(rows[..below], start, other) + marked + text_of(rows[below..])
  }

  expect changes.apply(contents, mine.change(), false).utf8() == expected
}

const continued = "run = a \\\n"

fn set(contents: Str, header: Header) -> Text {
  changes.apply(contents, :set(header, []), false).utf8_lossy()
}

test "a backslash with no next line only holds up a set that needs the place below it" {
  (a, b) = (Header { name: "a" }, Header { name: "b", before: ["a"] })
  contents = written_as(a, "") + continued
  expect set(contents, b) == written_as(b, "") + contents
  expect set(contents, a) == contents
  expect changes.apply(contents, :remove("a"), false).utf8() == continued
}

test "a section that never asked for a place is updated where it is, even inside a value" {
  versions =
    ["x = 1", "x = 2"].map(body => "{continued}{written_as(Header { name: "a" }, body)}b\n")
  expect changes.apply(versions[0], :set(Header { name: "a" }, "x = 2".bytes), false).utf8()
    == versions[1]
}

test "a section that stops asking for a place still leaves the value" {
  a = Header { name: "a" }
  expect set("{continued}{written_as(Header { ..a, scope: :global }, "")}b\nc\n", a)
    == "{continued}b\n{written_as(a, "")}c\n"
}

test "ordering requests that can only be met inside a value are refused" {
  (a, b) = (written_as(Header { name: "a" }, ""), written_as(Header { name: "b" }, ""))
  contents = each("{continued}{a}{b}x\n", "{continued}{b}x\n{a}")
  expect set(contents, Header { name: "c", after: ["a"], before: ["b"] }) fails Problem {
    kind: :no_place,
    ..,
  }
}

test "a backslash continues nothing in the ssh syntax, in a section, or before a blank" {
  (contents, header) = each(
    (continued, Header { name: "a", syntax: :ssh }),
    (written_as(Header { name: "b" }, continued), Header { name: "a" }),
    ("run = a \\ \n", Header { name: "a" }),
  )

  expect set(contents, header) == contents + written_as(header, "")
}

test "a section that goes above the first value stays below a byte order mark" {
  (a, b) = (Header { name: "a", before: ["b"] }, written_as(Header { name: "b" }, ""))
  expect set("\u{feff}{continued}{b}x\n", a) == "\u{feff}{written_as(a, "")}{continued}{b}x\n"
}
