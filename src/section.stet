// One marked section, as it's written in the file:
//
//     # BEGIN managed-section network after=base sum=0123456789abcdef
//     port = 80
//     # END managed-section network
//
// The checksum is how a hand edit is noticed, so the tool needs no state beside the file.
part proofs/section

import codec
import sha256

const tag = "managed-section"
const checksum_bytes = 8
const name_chars = ascii_set_where(c => c is 'a'..='z' | 'A'..='Z' | '0'..='9' | '.' | '_' | '-')

pub type Name = Text where is_name(it), "has to be made of letters, digits, '.', '_' and '-'"

// What begins a comment in the file, such as # or //.
pub type CommentMark = Text where is_comment_mark(it), "has to be punctuation, such as # or //"

fn is_name(word: [u8]) -> Bool { not word.is_empty() and word.all(c => name_chars.has(c)) }

fn is_comment_mark(word: [u8]) -> Bool {
  not word.is_empty() and word.all(c => c is '!'..='~' and not c.is_letter() and not c.is_digit())
}

fn parse_name(word: [u8]) -> Name? { Name.of(try word.utf8()) }

// How the file's lines are read as settings and headings.
pub type Syntax = general | ssh

// Where a section asks to be: under a heading line, kept as it was given, or above them all.
pub type Scope = under(List<u8>) | global

// What a section's first line says about it.
pub data Header {
  name: Name,
  comment: CommentMark = "#",
  before: List<Name> = [],           // the sections that this one has to precede
  after: List<Name> = [],            // the sections that this one has to follow
  shared_keys: List<List<u8>> = [],  // keys that other owners may set differently
  scope: Scope? = none,
  syntax: Syntax = :general,
}

// `bytes` is every line of the section, including both markers.
pub data Section { header: Header, bytes: List<u8> }

pub type Marker = begin(Header) | end(Name) | nameless

// Returns none for an ordinary line. Any comment mark will do, so that installers see each other's
// sections even if they disagree about it.
pub fn parse_marker(line: [u8]) -> Marker? {
  if not line.contains(tag) { return none }
  words = line.words().list()
  [mark, keyword, word, ..] = words else return none
  is_begin = keyword == "BEGIN".bytes
  if word != tag.bytes or not (is_begin or keyword == "END".bytes) { return none }
  comment = try CommentMark.of(try mark.utf8())

  name = parse_name(words.get(3) else return :nameless) else return :nameless
  if not is_begin { return :end(name) }
  var header = Header { name, comment }
  for request in words[4..] { header.add_request(request) }
  :begin(header)
}

// Whether the line is this section's BEGIN marker behind one or more extra comment marks.
pub fn is_commented_begin(line: [u8], name: Name) -> Bool {
  if not line.contains(tag) { return false }
  words = line.words().list()
  marks = words.find_where(word => not is_comment_mark(word)) else return false
  marks >= 2
    and parse_marker(words[marks - 1..].join(" ")) is some(:begin(header))
    and header.name == name
}

// A word that can't be read is skipped here, and then makes the section count as edited.
fn Header.add_request(edit self, word: [u8]) {
  if word.strip_prefix("before=") is some(rest) and parse_name(rest) is some(name) {
    @before.push(name)
  }

  if word.strip_prefix("after=") is some(rest) and parse_name(rest) is some(name) {
    @after.push(name)
  }

  if word.strip_prefix("share=") is some(rest) and rest.percent_decode() is some(key) {
    @shared_keys.push(key)
  }

  if word.strip_prefix("under=") is some(rest) and rest.percent_decode() is some(line) {
    @scope = :under(line)
  }

  if word == "global".bytes { @scope = :global }
  if word == "syntax=ssh".bytes { @syntax = :ssh }
}

// Splits text into lines without their endings, so that converting a file to or from CR LF isn't a
// hand edit.
pub fn bare_lines(text: [u8]) -> List<[u8]> {
  claim result == lines_of(text)
  claim every line in result { is_bare(line) }

  text.lines().map(line => line.trim_end_chars("\r"))
}

pub spec fn lines_of(text: [u8]) -> List<List<u8>> {
  text.line_list().map(line => line.trim_end_chars("\r"))
}

pub spec fn is_bare(line: [u8]) -> Bool { not line.has('\n') and line.last() != '\r' }

pub spec fn is_newline(text: [u8]) -> Bool { text == "\n" or text == "\r\n" }

// Whether these are the lines between the markers.
pub spec fn Section.holds(self, body: [[u8]]) -> Bool {
  lines = lines_of(@bytes)
  lines.size >= 2 and lines[1..lines.size - 1] == body
}

fn Header.text(self) -> Text {
  claim result == title_of(self)

  var text = "{@comment} BEGIN {tag} {@name}"
  spec start = text.bytes
  for at, name in @before {
    invariant text == start + requests_of(" before=", @before[..at])

    text.add(" before={name}")
  }

  spec with_before = text.bytes
  for at, name in @after {
    invariant text == with_before + requests_of(" after=", @after[..at])

    text.add(" after={name}")
  }

  spec with_after = text.bytes
  for at, key in @shared_keys {
    invariant text == with_after + shares_of(@shared_keys[..at])

    text.add(" share={key.percent_encode()}")
  }

  if @scope is some(:under(line)) { text.add(" under={line.percent_encode()}") }
  if @scope is some(:global) { text.add(" global") }
  if @syntax == :ssh { text.add(" syntax=ssh") }
  text
}

fn checksum(header: Header, body: [[u8]]) -> Text {
  claim every c in result { c > ' ' }
  claim result == codec.hex_of(digest_of(header, body))

  var text = header.text().into_bytes()
  for at, line in body {
    invariant text == summed_text(header, body[..at])

    text.push('\n')
    text.extend(line)
  }

  codec.hex(sha256.sha256(text)[..checksum_bytes])
}

fn Header.begin_marker(self, body: [[u8]]) -> Text {
  claim is_bare(result)
  claim result == title_of(self) + " sum=" + codec.hex_of(digest_of(self, body))

  "{@text()} sum={checksum(self, body)}"
}

fn Header.end_marker(self) -> Text { "{@comment} END {tag} {@name}" }

// Makes the section as the tool writes it. `newline` is the file's line ending.
pub fn Section.new(header: Header, body: [[u8]], newline: [u8]) -> Section {
  proved require is_newline(newline) and every line in body { is_bare(line) }
  claim result.header == header
  claim result.holds(body)
  claim result.is_intact()

  begin = header.begin_marker(body)
  var bytes = concat([begin, newline])
  proof adds_a_line([], begin, newline)
  for at, line in body {
    invariant bytes.last() == '\n' and lines_of(bytes) == [begin.bytes] + body[..at]

    bytes.extend(line)
    bytes.extend(newline)
  }

  end = header.end_marker()
  proof adds_a_line(bytes, end, newline)
  bytes.extend(end)
  bytes.extend(newline)
  Section { header, bytes }
}

// The same section with the markers of another name. Every line keeps its own ending.
pub fn Section.renamed(self, name: Name) -> Section {
  proved require @is_intact()
  claim result.header == Header { ..@header, name }
  claim result.inner_lines() == @inner_lines()
  claim result.is_intact()

  header = Header { ..@header, name }
  body_start = @bytes.find_or_end('\n') + 1
  body_end = (@bytes[..@bytes.size - 1].find_last('\n') else panic("there are two markers")) + 1
  proof splits_into_three(@bytes, body_start, body_end)
  begin = rewritten(@bytes[..body_start], header.begin_marker(@body()))
  end = rewritten(@bytes[body_end..], header.end_marker())
  Section { header, bytes: begin + @bytes[body_start..body_end] + end }
}

// A line with other text, and the ending that it had.
fn rewritten(line: [u8], text: [u8]) -> List<u8> {
  proved require is_bare(text) and not text.is_empty() and is_one_line(line)
  claim lines_of(result) == [text]
  claim if line.last() == '\n' { result.last() == '\n' }

  proof ending_is_dropped(text, line[line.cut('\n').0.trim_end_chars("\r").size..])
  text + line[line.cut('\n').0.trim_end_chars("\r").size..]
}

// The lines between the markers.
pub fn Section.body(self) -> List<[u8]> {
  claim result == @inner_lines()

  lines = bare_lines(@bytes)
  copy lines[1..lines.size - 1]
}

// The bytes between the markers.
pub fn Section.inner_text(self) -> [u8] {
  rest = @bytes[@bytes.find_or_end('\n') + 1..]
  rest[..(rest[..rest.size - 1].find_last('\n') else return []) + 1]
}

pub fn Section.has_same_lines(self, other: Section) -> Bool {
  bare_lines(@bytes) == bare_lines(other.bytes)
}

// Whether the section differs from what the tool would have written, even if only in a marker.
pub fn Section.is_edited(self) -> Bool {
  claim result == not @is_intact()

  not @has_same_lines(Section.new(@header, @body(), "\n"))
}

// Its markers are just as the tool writes them, with the checksum of the lines that it has now.
pub spec fn Section.is_intact(self) -> Bool {
  lines = lines_of(@bytes)
  lines.size >= 2
    and lines[0] == title_of(@header) + " sum=" + codec.hex_of(digest_of(@header, @inner_lines()))
    and lines[lines.size - 1]
      == @header.comment.bytes + " END managed-section " + @header.name.bytes
}

pub spec fn Section.inner_lines(self) -> List<List<u8>> {
  lines = lines_of(@bytes)
  if lines.size < 2 { [] } else { lines[1..lines.size - 1] }
}

// The BEGIN marker, as far as its checksum.
spec fn title_of(header: Header) -> [u8] {
  header.comment.bytes
    + " BEGIN managed-section "
    + header.name.bytes
    + requests_of(" before=", header.before)
    + requests_of(" after=", header.after)
    + shares_of(header.shared_keys)
    + scope_of(header.scope)
    + if header.syntax == :ssh { " syntax=ssh" } else { "" }
}

spec fn requests_of(label: [u8], names: [Name]) -> [u8] {
  claim if not label.has('\n') { not result.has('\n') }
  claim result.is_empty() or result.starts_with(label)

  last = names.last() else return []
  requests_of(label, names[..names.size - 1]) + label + last.bytes
}

spec fn shares_of(keys: [List<u8>]) -> [u8] {
  claim not result.has('\n')
  claim result.is_empty() or result[0] == ' '

  last = keys.last() else return []
  proof url_coded_plain(last)
  shares_of(keys[..keys.size - 1]) + " share=" + last.url_coded()
}

spec fn scope_of(scope: Scope?) -> [u8] {
  match scope {
    some(:under(line)) => " under=".bytes + line.url_coded()
    some(:global) => " global"
    none => []
  }
}

spec fn summed_text(header: Header, body: [[u8]]) -> [u8] {
  title_of(header) + body.flat_map(line => ['\n'] + line)
}

spec fn digest_of(header: Header, body: [[u8]]) -> [u8] {
  sha256.sha256_of(summed_text(header, body))[..8]
}

// An edit that leaves the 16 digits of the checksum alone, and changes anything but line endings,
// only goes unnoticed if two different texts' SHA-256 digests begin with the same 8 bytes.
pub proof fn an_edit_is_noticed(was: Section, now: Section) {
  require was.is_intact(), now.is_intact()
  require lines_of(was.bytes)[0].last_items(16) == lines_of(now.bytes)[0].last_items(16)

  spec first = summed_text(was.header, was.inner_lines())
  spec second = summed_text(now.header, now.inner_lines())
  claim lines_of(now.bytes) == lines_of(was.bytes)
    or (first != second and sha256.sha256_of(first)[..8] == sha256.sha256_of(second)[..8])

  carries_checksum(was)
  carries_checksum(now)
  if first == second { same_text_same_lines(was, now) }
}
