// Reads lines as settings, and finds the keys that two owners set differently.
import ./document { Document }
import ./section { CommentMark, Name }

const byte_order_mark: [u8] = [0xef, 0xbb, 0xbf]

// `heading` is the latest line such as [server], without its brackets. It's empty above the first.
pub data Key { heading: List<u8>, name: List<u8> }

// `owner` is none for the text outside the sections.
pub data Setting { owner: Name?, key: Key, value: List<u8> }

pub fn Key.text(self) -> Text {
  name = @name.utf8_lossy()
  if @heading.is_empty() { name } else { "[{@heading.utf8_lossy()}] {name}" }
}

pub fn owner_text(owner: Name?) -> Text {
  if owner is some(name) { "section {name}" } else { "the text outside the sections" }
}

fn comment_marks(file: Document) -> Set<CommentMark> {
  var marks = Set<CommentMark>()
  marks.add("#")
  marks.add(";")
  for placed in file.sections { marks.add(placed.section.header.comment) }
  marks
}

// Every setting in the file, in order. A heading lasts until the next, whoever owns either, since
// the program that reads the file knows nothing of sections.
fn settings_of(file: Document, comments: Set<CommentMark>) -> List<Setting> {
  var reader = Reader { comments }, done = 0
  for placed in file.sections {
    reader.read(none, file.outside[done..placed.offset].lines())
    reader.read(placed.section.header.name, placed.section.body())
    done = placed.offset
  }

  reader.read(none, file.outside[done..].lines())
  take reader.settings
}

data Reader { comments: Set<CommentMark>, heading: List<u8> = [], settings: List<Setting> = [] }

fn Reader.read(edit self, owner: Name?, lines: [[u8]]) {
  for whole in lines {
    line = (whole.strip_prefix(byte_order_mark) else whole).trim()
    if line.is_empty() or @is_comment(line) { continue }
    if @parse_heading(line) is some(heading) {
      @heading = heading
    } else {
      (name, value) = split_setting(line)
      @settings.push(Setting { owner, key: Key { heading: @heading, name }, value })
    }
  }
}

fn Reader.is_comment(self, text: [u8]) -> Bool { @comments.any(mark => text.starts_with(mark)) }

fn Reader.parse_heading(self, line: [u8]) -> List<u8>? {
  (inside, after) = (try line.strip_prefix("[")).cut(']')
  rest = (try after).trim_start_chars("]").trim()
  if rest.is_empty() or @is_comment(rest) { inside.trim() } else { none }
}

// Splits `key: value`, `key = value` or `key value`. What's before an equals sign may be several
// words, as in `export PATH=/bin`.
fn split_setting(line: [u8]) -> (List<u8>, [u8]) {
  (first_word, rest) = line.cut_in(ascii_set(" \t"))
  (name, value) = if not first_word.has('=') and first_word.strip_suffix(":") is some(label) {
    (label, rest)
  } else if line.has('=') {
    line.cut('=')
  } else {
    (first_word, rest)
  }

  (name.words().list().join(" "), (value else []).trim())
}

// The values that one owner gives a key. There are several if it repeats the key.
pub data Use { owner: Name?, values: List<List<u8>> }

pub fn Use.text(self) -> Text {
  @values.map(value => "\"{value.utf8_lossy()}\"").join(" and ")
}

// A key whose owners don't all give it the same values.
pub data Clash { key: Key, uses: List<Use> }

// A key is let off if any section that sets it has shared it.
pub fn clashes(file: Document) -> List<Clash> {
  var shares = Set<(Name?, List<u8>)>()
  for placed in file.sections {
    header = placed.section.header
    for name in header.shared_keys { shares.add((header.name, name)) }
  }

  var found = List<Clash>()
  for key, settings in settings_of(file, comment_marks(file)).group_by(setting => setting.key) {
    if settings.size == 1 or settings.any(setting => shares.has((setting.owner, key.name))) {
      continue
    }

    var uses = List<Use>()
    for owner, owned in settings.group_by(setting => setting.owner) {
      uses.push(Use { owner, values: owned.map(setting => setting.value) })
    }

    if uses.any(use => use.values != uses[0].values) { found.push(Clash { key, uses }) }
  }

  found
}

// A setting whose line is untouched, but which has ended up under another heading.
pub data Regrouped { owner: Name?, was: Key, now: Key }

// The two files have to differ only in the section `changed`, and in where their sections are.
pub fn first_regrouped(before: Document, after: Document, changed: Name) -> Regrouped? {
  comments = comment_marks(before).union(comment_marks(after))
  earlier = settings_of_others(before, comments, changed)
  for at, later in settings_of_others(after, comments, changed) {
    if later.key != earlier[at].key {
      return Regrouped { owner: later.owner, was: earlier[at].key, now: later.key }
    }
  }

  none
}

fn settings_of_others(file: Document, comments: Set<CommentMark>, name: Name) -> List<Setting> {
  var settings = settings_of(file, comments)
  settings.retain(setting => setting.owner != name)
  settings.sort_by(setting => setting.owner else "")
  settings
}
