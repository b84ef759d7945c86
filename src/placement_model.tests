// Tests the rules for placing against a model that tries every place. Each line is drawn as what it
// means, so the model shares no reading with the code. It does share `order.arrange`, which has
// models of its own.
import ./audit
import ./changes { Change }
import ./document { Placed }
import ./order
import ./problem { Kind, Problem }
import ./section { Header, Section }
import ./helpers { Owner, Request, with_request, written_as }

type Block = global | db | web | host | matched

// The last two columns are the block that a line opens in each syntax.
table Line   | text: Str     | general: Block? | ssh: Block? {
  db         | "[db]"        | :db             | none
  padded_db  | " [ db ] ; x" | :db             | none
  web        | "[web]"       | :web            | none
  host       | "Host a b"    | none            | :host
  tight_host | " host=a\tb"  | none            | :host
  matched    | "Match all"   | none            | :matched
  setting    | "port 80"     | none            | none
  blank      | " "           | none            | none
  comment    | "# [db]"      | none            | none
}

fn Line.opens(self, is_ssh: Bool) -> Block? {
  if is_ssh { @ssh } else { @general }
}

fn Line.is_filler(self) -> Bool { self is :blank | :comment }

table Wish   | block: Block? | under: Str  | is_ssh: Bool {
  nothing    | none          | ""          | false
  global     | :global       | ""          | false
  db         | :db           | "[db ]"     | false
  web        | :web          | "[web]"     | false
  ssh        | none          | ""          | true
  ssh_global | :global       | ""          | true
  host       | :host         | "HOST a  b" | true
}

type Lines = List<Line> where it.size <= 3
data Owned { owner: Owner, wish: Wish, lines: Lines = [], request: Request? = none }
type Item = outside(Line) | marked(Owned)

// Every key is shared, since clashes have a model of their own.
fn Owned.header(self) -> Header {
  var header = Header { name: @owner.name, syntax: if @wish.is_ssh { :ssh } else { :general } }
  for key in "[db] [ [web] Host host Match port".words() { header.shared_keys.push(key.bytes) }
  if @wish.block is some(block) {
    header.scope = if block == :global { :global } else { :under(@wish.under.bytes) }
  }

  with_request(header, @request)
}

fn text_of(lines: [Line]) -> Text { lines.map(line => "{line.text}\n").join("") }

fn Item.owned(self) -> Owned? {
  if self is :marked(owned) { owned } else { none }
}

fn Item.lines(self) -> List<Line> {
  match self {
    :outside(line) => [line]
    :marked(owned) => owned.lines
  }
}

fn Item.text(self) -> Text {
  if self is :marked(owned) {
    written_as(owned.header(), text_of(@lines()))
  } else {
    text_of(@lines())
  }
}

data Style { is_crlf: Bool = false, is_unended: Bool = false, is_marked: Bool = false }

fn Style.file_of(self, items: [Item]) -> Text {
  var text = items.map(item => item.text()).join("")
  if @is_unended { _ = text.pop() }
  if @is_marked { text.insert(0, "\u{feff}") }
  if @is_crlf { text.replace("\n", "\r\n") } else { text }
}

fn sections_in(items: [Item]) -> List<Owned> { items.filter_map(item => item.owned()) }
fn has_ssh(items: [Item]) -> Bool { sections_in(items).any(owned => owned.wish.is_ssh) }

fn find(items: [Item], owner: Owner) -> Int? {
  items.find_where(item => item.owned()?.owner == owner)
}

fn without(items: [Item], owner: Owner) -> List<Item> {
  items.filter(item => item.owned()?.owner != owner)
}

// The blocks that have begun above a place.
fn blocks_above(items: [Item], place: Int, is_ssh: Bool) -> List<Block> {
  [Block.global]
    + items[..place].flat_map(item => item.lines()).filter_map(line => line.opens(is_ssh))
}

fn is_home(items: [Item], owned: Owned, is_ssh: Bool) -> Bool {
  at = find(items, owned.owner) else return false
  owned.wish.block is none or blocks_above(items, at, is_ssh).last() == owned.wish.block
}

// The block that each of an owner's settings is in.
fn blocks_of(items: [Item], owner: Owner?, is_ssh: Bool) -> List<Block> {
  var blocks = List<Block>(), block = Block.global
  for item in items {
    for line in item.lines() {
      if line.opens(is_ssh) is some(opened) {
        block = opened
      } else if not line.is_filler() and item.owned()?.owner == owner {
        blocks.push(block)
      }
    }
  }

  blocks
}

fn block_relied_on(items: [Item], owner: Owner, is_ssh: Bool) -> Block? {
  first = try items[try find(items, owner)].lines().first_where(line => not line.is_filler())
  if first.opens(is_ssh) is none { blocks_of(items, owner, is_ssh)[0] } else { none }
}

fn best_place(items: [Item], block: Block, is_ssh: Bool) -> Int? {
  above = List.filled_by(items.size + 1, place => blocks_above(items, place, is_ssh))
  first = try above.find_where(blocks => blocks.last() == block)
  if is_ssh { return first }
  var place = try above.find_last_where(blocks => blocks == above[first])
  while items.get(place - 1) is some(:outside(line)) and line.is_filler() { place -= 1 }
  place
}

fn ordered(items: [Item], owner: Owner) -> List<Item> fails Kind {
  var sections = List<Placed>(), lines = List<Item>(), updated = 0
  for item in items {
    if item.owned() is some(owned) {
      if owned.owner == owner { updated = sections.size }
      sections.push(Placed {
        offset: lines.size,
        section: Section { header: owned.header(), bytes: [] },
      })
    } else {
      lines.push(item)
    }
  }

  arranged = order.arrange(sections, updated) catch refusal { fail refusal.kind }
  for placed in reverse arranged {
    for item in items {
      if item.owned()?.owner.name == placed.section.header.name {
        lines.insert(placed.offset, item)
      }
    }
  }

  lines
}

fn with_set(items: [Item], new: Owned) -> List<Item> fails Kind {
  var next = without(items, new.owner), place = find(items, new.owner) else items.size
  will_be_ssh = has_ssh(next) or new.wish.is_ssh
  is_ssh = will_be_ssh or has_ssh(items)
  if new.wish.block is not none and new.lines.any(line => line.opens(will_be_ssh) is not none) {
    fail :bad_input
  }

  if new.wish.is_ssh and sections_in(next).any(other => other.wish is :db | :web) { fail :clash }
  stays = is_home(items, new, is_ssh) and is_home(items, new, will_be_ssh)
  if new.wish.block is some(block) and not stays {
    place = best_place(next, block, is_ssh) else fail :no_place
  }

  next.insert(place, :marked(new))
  next = ordered(next, new.owner)
  if not (is_home(next, new, is_ssh) and is_home(next, new, will_be_ssh)) { fail :clash }
  if new.wish.block is none
      and block_relied_on(items, new.owner, is_ssh) is some(was)
      and block_relied_on(next, new.owner, is_ssh) is some(now)
      and was != now {
    fail :clash
  }

  next
}

fn with_change(items: [Item], changed: Owner, new: Owned?) -> List<Item> fails Kind {
  next = if new is some(owned) { with_set(items, owned) } else { without(items, changed) }
  is_ssh = has_ssh(items) or has_ssh(next)
  if blocks_of(items, none, is_ssh) != blocks_of(next, none, is_ssh) { fail :clash }
  for other in sections_in(without(items, changed)) {
    if is_home(items, other, is_ssh) and not is_home(next, other, is_ssh) { fail :clash }
    if blocks_of(items, other.owner, is_ssh) != blocks_of(next, other.owner, is_ssh) { fail :clash }
  }

  next
}

// Makes a change in the model and for real, and expects the same bytes or the same refusal.
fn run(edit items: List<Item>, edit style: Style, owner: Owner, new: Owned?) {
  change: Change = match new {
    some(owned) => :set(owned.header(), text_of(owned.lines).bytes)
    none => :remove(owner.name)
  }

  contents = style.file_of(items)
  if not contents.has('\n') { style.is_crlf = false }  // There's no ending for new lines to follow.
  items = with_change(items, owner, new) catch expected {
    expect changes.apply(contents, change, true) fails Problem { kind, .. } and kind == expected
    return
  }

  saved = changes.apply(contents, change, false)
  expect saved.utf8() == style.file_of(items)
  expect changes.apply(saved, change, false) == saved
}

fn expect_report(items: [Item], style: Style) {
  reported = audit.problems(document.parse(style.file_of(items)))
    .filter(found => found.kind == :contradiction and found.message.contains("misplaced"))
    .map(found => Owner.from_name(found.message.words().list()[1]))
  expect reported
    == sections_in(items)
      .filter(owned => not is_home(items, owned, has_ssh(items)))
      .map(owned => some(owned.owner))
}

type Position = u8 where it < 12

// A section that's pasted by hand takes the place of its old version.
type Step = set(Owned) | set_briefly(Owner, Wish) | remove(Owner) | paste(Item, Position)
type Steps = List<Step> where it.size <= 16
type Outside = List<Line> where 1 <= it.size <= 8

test "any history places and reports sections as the model does" (
  outside: Outside,
  steps: Steps,
  drawn_style: Style,
) {
  set_time_limit(120s)
  var items = outside.map(line => Item.outside(line)), style = drawn_style
  for step in steps {
    match step {
      :set(owned) => run(edit items, edit style, owned.owner, owned)
      :set_briefly(owner, wish) =>
        run(edit items, edit style, owner, Owned { owner, wish, lines: [:setting] })
      :remove(owner) => run(edit items, edit style, owner, none)
      :paste(item, at) => {
        if item is :marked(owned) { items = without(items, owned.owner) }
        items.insert(min(Int(at), items.size), item)
      }
    }

    expect_report(items, style)
  }
}

test "wherever two sections are, and whatever they ask for, a set does as the model does" {
  set_time_limit(120s)
  is_ssh = each(false, true)
  (one, two) = if is_ssh { (Line.host, Line.matched) } else { (Line.db, Line.web) }
  wishes: List<Wish> = if is_ssh { [:global, :ssh_global, :host] } else { [:nothing, :global, :db] }
  bodies: List<Lines> = [[], [one], [one, two]]
  requests: List<Request?> = [none, :before(:b), :after(:b)]

  var items = [one, :comment, two, one].map(line => Item.outside(line)), style = Style {}
  items.insert(each(0..=4), :marked(Owned { owner: :b, wish: each(wishes), lines: each(bodies) }))
  items.insert(each(0..=5), :marked(Owned { owner: :a, wish: wishes[2], lines: [:setting] }))
  new = Owned { owner: :a, wish: each(wishes), lines: [:setting], request: each(requests) }
  run(edit items, edit style, :a, new)
  expect_report(items, style)
}

test "after a rename, the same set under the new name changes nothing" (
  outside: Outside,
  other: Owned,
  mine: Owned,
  style: Style,
) {
  items = with_set(outside.map(line => Item.outside(line)) + [Item.marked(other)], mine) catch _ {
    return
  }

  renamed = changes.apply(style.file_of(items), :rename(mine.owner.name, "new"), false)
  usual: Change = :set(Header { ..mine.header(), name: "new" }, text_of(mine.lines).bytes)
  expect changes.apply(renamed, usual, false) == renamed
}
