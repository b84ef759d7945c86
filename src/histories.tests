// Tests histories of commands and hand edits against a model of the file, which has its own way to
// write a section and to find its place. After each step, `check` has to agree with it too.
import codec
import sha256
import ./audit
import ./changes { Change }
import ./document
import ./problem { Kind, Problem }
import ./section { Header }
import ./helpers { Owner }

type Target = installer(Owner) | absent
type Port = u8 where it < 2
type Position = u8 where it < 7

fn Target.text(self) -> Str {
  if self is :installer(owner) { owner.name } else { "x" }
}

data Content { before: Target? = none, after: Target? = none, port: Port? = none }

// `submitted` is what the checksum was made from, and `now` is what the lines say.
data Owned { owner: Owner, submitted: Content, now: Content }

table Note | text: Str {
  comment  | "# caf\u{e9} "
  blank    | ""
}

// A commented line has an owner if it was that section's BEGIN marker.
type Lines = note(Note) | owned(Owned) | commented(Text, Owner?)
data Block { lines: Lines, newline: Text = "\n" }

type Step =
  | set(Owner, Content, force: Bool)
  | remove(Owner, force: Bool)
  | rename(from: Owner, to: Owner)
  | edit_section(Owner, Content)
  | undo_edit(Owner)
  | comment_out(Owner)
  | add_note(Note, Position)
  | move(from: Position, to: Position)
  | convert(Position?, is_crlf: Bool)  // one block, or the whole file
  | toggle_final_newline
  | toggle_byte_order_mark

fn title(owner: Owner, content: Content) -> Text {
  before = content.before.map(target => " before={target.text()}") else ""
  after = content.after.map(target => " after={target.text()}") else ""
  "# BEGIN managed-section {owner.name}{before}{after}"
}

fn Content.body(self) -> Text {
  if @port is some(port) { "port = {port}" } else { "# nothing" }
}

fn Block.owned(self) -> Owned? {
  if @lines is :owned(owned) { owned } else { none }
}

fn Block.text(self) -> Text {
  match @lines {
    :note(note) => note.text + @newline
    :commented(line, _) => "# {line}{@newline}"
    :owned(Owned { owner, submitted, now }) => {
      sum = codec.hex(sha256.sha256("{title(owner, submitted)}\n{submitted.body()}"))[..16]
      "{title(owner, now)} sum={sum}\n{now.body()}\n# END managed-section {owner.name}\n".replace(
        "\n",
        @newline,
      )
    }
  }
}

data Model { blocks: List<Block> = [], is_unended: Bool = false, is_marked: Bool = false }

fn Model.text(self) -> Text {
  text = (if @is_marked { "\u{feff}" } else { "" }) + @blocks.map(block => block.text()).join("")
  if @is_unended { text.trim_end_chars(ascii_set("\r\n")) } else { text }
}

// Only a line that has something on it can go without an ending. If it gets one later, that's the
// one that the line above it has.
fn Model.settle_last_line(edit self) {
  last = @blocks.size - 1
  if last < 0 or @blocks[last].lines == :note(:blank) { @is_unended = false }
  if @is_unended and @blocks[last].owned() is none {
    @blocks[last].newline = @blocks.get(last - 1)?.newline else "\n"
  }
}

fn Model.find(self, owner: Owner) -> Int? {
  @blocks.find_where(block => block.owned()?.owner == owner)
}

fn Model.is_off(self, owner: Owner) -> Bool {
  @find(owner) is none
    and @blocks.any(block => block.lines is :commented(_, begun) and begun == owner)
}

fn Model.sections(self) -> List<Owned> { @blocks.filter_map(block => block.owned()) }

fn Owned.is_edited(self) -> Bool { @now != @submitted }

fn asks_directly(first: Owned, second: Owned) -> Bool {
  first.now.before == :installer(second.owner) or second.now.after == :installer(first.owner)
}

fn asks_indirectly(first: Owned, second: Owned) -> Bool {
  first.now.before is not none and first.now.before == second.now.after
}

// Whether a chain of at most `length` requests puts `first` above `second`.
fn Model.is_above(self, first: Owned, second: Owned, length: Int = 3) -> Bool {
  length > 0 and @sections().any(next => {
    (asks_directly(first, next) or asks_indirectly(first, next))
      and (next == second or @is_above(next, second, length - 1))
  })
}

fn Model.is_misplaced(self) -> Bool {
  sections = @sections()
  any i in 0..sections.size {
    sections[..i + 1].any(upper => @is_above(sections[i], upper))
  }
}

fn Model.is_clashing(self, mine: Owned) -> Bool {
  mine.now.port is not none
    and @sections().any(other => other.now.port is not none and other.now.port != mine.now.port)
}

// Adds a block to `placed`, after whatever it has to follow.
fn Model.place(self, at: Int, edit placed: List<Int>) {
  if placed.has(at) { return }
  if @blocks[at].owned() is some(mine) {
    for other, block in @blocks {
      if block.owned() is some(first) and asks_directly(first, mine) { @place(other, edit placed) }
    }

    for other, block in @blocks {
      if block.owned() is some(first) and asks_indirectly(first, mine) {
        @place(other, edit placed)
      }
    }
  }

  placed.push(at)
}

fn Model.set(edit self, owner: Owner, content: Content) fails Kind {
  mine = Owned { owner, submitted: content, now: content }
  new = Block { lines: :owned(mine), newline: @blocks.last()?.newline else "\n" }
  at = @find(owner) else @blocks.size
  if at == @blocks.size {
    @blocks.push(new)
  } else if @blocks[at].lines != new.lines {
    @blocks[at] = new
  }

  if @sections().any(owned => @is_above(owned, owned)) { fail :contradiction }
  if @is_clashing(mine) { fail :clash }

  last = @blocks.find_last_where(block => block.owned() is some(other) and @is_above(other, mine))
  moved = @blocks.remove(at)
  @blocks.insert(max(at, last else 0), moved)

  var placed = List<Int>()
  for position in 0..@blocks.size { @place(position, edit placed) }
  @blocks = placed.map(position => @blocks[position])
}

// Makes a change in the model and for real, and expects the same bytes or the same refusal.
fn Model.run(edit self, owner: Owner, content: Content?, force: Bool) {
  var next = copy self, refusal: Kind? = none
  change: Change = if content is some(new) {
    next.set(owner, new) catch kind { refusal = kind }
    var header = Header { name: owner.name }
    if new.before is some(target) { header.before.push(target.text()) }
    if new.after is some(target) { header.after.push(target.text()) }
    :set(header, new.body().bytes)
  } else {
    next.blocks.retain(block => block.owned()?.owner != owner)
    :remove(owner.name)
  }

  if not force and @sections().any(owned => owned.owner == owner and owned.is_edited()) {
    refusal = :edited
  }

  if not force and content is not none and @is_off(owner) { refusal = :edited }

  if refusal is some(expected) {
    expect changes.apply(@text(), change, force) fails Problem { kind, .. } and kind == expected
  } else {
    next.settle_last_line()
    expect changes.apply(@text(), change, force).utf8() == next.text()
    self = next
  }
}

// The positions of each two sections that are in the opposite order to a request.
fn Model.unmet(self) -> Set<(Int, Int)> {
  var pairs = Set<(Int, Int)>()
  for i, lower in @sections() {
    for j, upper in @sections()[..i] {
      if asks_directly(lower, upper) or asks_indirectly(lower, upper) { pairs.add((i, j)) }
    }
  }

  pairs
}

fn Model.renamed(self, from: Owner, to: Owner) -> Model fails Kind {
  at = @find(from) else {
    if @is_off(from) and @find(to) is none and not @is_off(to) { fail :edited }
    return self
  }

  if @find(to) is not none { fail :clash }
  var next = copy self
  if edit next.blocks[at].lines is :owned(owned) {
    if owned.is_edited() or @is_off(to) { fail :edited }
    owned.owner = to
  }

  if next.sections().any(owned => next.is_above(owned, owned)) { fail :contradiction }
  if not @unmet().has_all(next.unmet()) { fail :contradiction }
  next
}

fn Model.run_rename(edit self, from: Owner, to: Owner) {
  (contents, change) = (@text(), Change.rename(from.name, to.name))
  self = @renamed(from, to) catch expected {
    expect changes.apply(contents, change, false) fails Problem { kind, .. } and kind == expected
    return
  }

  expect changes.apply(contents, change, false).utf8() == @text()
  expect changes.apply(@text(), change, false).utf8() == @text()
  if audit.problems(document.parse(contents)).is_empty() { expect @problems() == [] }
}

fn Model.edit_section(edit self, owner: Owner, content: Content?) {
  at = @find(owner) else return
  if edit @blocks[at].lines is :owned(owned) { owned.now = content else owned.submitted }
}

fn Model.comment_out(edit self, owner: Owner) {
  at = @find(owner) else return
  block = @blocks.remove(at)
  for number, line in block.text().lines() {
    lines: Lines = :commented(line, if number == 0 { owner } else { none })
    @blocks.insert(at + number, Block { lines, newline: block.newline })
  }
}

fn Model.take_step(edit self, step: Step) {
  match step {
    :set(owner, content, force) => @run(owner, content, force)
    :remove(owner, force) => @run(owner, none, force)
    :rename(from, to) => @run_rename(from, to)
    :edit_section(owner, content) => @edit_section(owner, content)
    :undo_edit(owner) => @edit_section(owner, none)
    :comment_out(owner) => @comment_out(owner)
    :add_note(note, at) => @blocks.insert(min(Int(at), @blocks.size), Block { lines: :note(note) })
    :move(from, to) => if max(from, to) < @blocks.size {
      moved = @blocks.remove(from)
      @blocks.insert(to, moved)
    }
    :convert(only, is_crlf) => for at, edit block in @blocks {
      if only is none or only == u8(at) {
        block.newline = if is_crlf { "\r\n" } else { "\n" }
      }
    }
    :toggle_final_newline => @is_unended = not @is_unended
    :toggle_byte_order_mark => @is_marked = not @is_marked
  }

  @settle_last_line()
}

fn Model.problems(self) -> List<Kind> {
  var kinds = List.filled(@sections().count(owned => owned.is_edited()), Kind.edited)
  if @sections().any(owned => @is_clashing(owned)) { kinds.push(:clash) }
  if @is_misplaced() { kinds.push(:contradiction) }
  kinds
}

// Drawn histories are short, so they also start from a file that already has a lot in it.
fn opening() -> List<Step> {
  if each(true, false) { return [] }
  var steps = List<Step>()
  for owner in Owner.all {
    steps.push(:add_note(:comment, 6))
    steps.push(:set(owner, Content {}, false))
  }

  steps.push(:convert(none, each(false, true)))
  if each(false, true) { steps.push(:toggle_final_newline) }
  steps
}

type Steps = List<Step> where it.size <= 24

test "any history of commands and hand edits gives the file that the model does" (steps: Steps) {
  set_time_limit(120s)
  var model = Model {}
  for step in opening() + steps {
    model.take_step(step)
    expect audit.problems(document.parse(model.text())).map(found => found.kind) == model.problems()
  }
}

test "whatever two sections ask for, in either order, a rename does as the model does" {
  set_time_limit(120s)
  targets: List<Target?> = [none, :installer(:a), :installer(:b), :installer(:c), :absent]
  var model = Model {}
  for owner in each([Owner.a, :b], [Owner.b, :a]) {
    content = Content { before: each(targets), after: each(targets) }
    model.blocks.push(Block { lines: :owned(Owned { owner, submitted: content, now: content }) })
  }

  model.run_rename(:a, :c)
}
