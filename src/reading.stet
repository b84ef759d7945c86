// Reads lines: which are comments, headings and settings, and where a setting's key ends. No format
// is known exactly, so outside the ssh syntax these are guesses that suit the common ones.
import ./document { Placed }
import ./section { CommentMark, Header, Section, Syntax }
import ./values

const blanks = ascii_set(" \t")
const digits_and_dots = ascii_set("0123456789.")
const ssh_key_ends = ascii_set(" \t=")
const usual_comments: List<CommentMark> = ["#", ";"]

// A heading in its standard spelling, such as `[server]` or `Host a b`, so that two are the same
// just if they're equal. It's empty for the lines above the first.
pub type Heading = List<u8>

pub fn heading_text(heading: [u8]) -> Text {
  if heading.is_empty() { "no heading" } else { heading.utf8_lossy() }
}

// How a file's lines are read.
pub data Reader { syntax: Syntax, comments: Set<CommentMark> }

// One section that asks for ssh decides for the whole file.
pub fn syntax_of(sections: [Placed]) -> Syntax {
  if sections.any(placed => placed.section.header.syntax == :ssh) { :ssh } else { :general }
}

pub fn Reader.of(sections: [Placed]) -> Reader {
  var comments = Set.of(usual_comments)
  for placed in sections { comments.add(placed.section.header.comment) }
  Reader { syntax: syntax_of(sections), comments }
}

// How a file would be read if this were its only section.
pub fn Reader.of_header(header: Header) -> Reader {
  var comments = Set.of(usual_comments)
  comments.add(header.comment)
  Reader { syntax: header.syntax, comments }
}

// How two versions of a file are read, so that their headings can be compared. If either asks for
// ssh, both are read that way. Each keeps its own comment marks, since a mark that comes or goes
// can take a section from its heading, by deciding whether `[db] // note` is one.
pub data Readers { before: Reader, after: Reader }

pub fn Readers.of(before: [Placed], after: [Placed]) -> Readers {
  (was, now) = (Reader.of(before), Reader.of(after))
  syntax = if was.syntax == :ssh { was.syntax } else { now.syntax }
  Readers { before: Reader { ..was, syntax }, after: Reader { ..now, syntax } }
}

// One reader for both versions, for comparing their settings one by one. With its own marks, a line
// such as `// note` could be a setting in one version and a comment in the other.
pub fn Readers.with_all_marks(self) -> Reader {
  Reader { ..@before, comments: @before.comments.union(@after.comments) }
}

pub type Role =
  | blank
  | comment
  | heading(Heading)
  | setting(rest: List<u8>)  // with what any later lines add to its value
  | later                    // a later line of a value, whatever it looks like

// One line of an owner's text.
pub data Line {
  text: [u8],  // without the space around it
  role: Role,
  end: Size,      // where the next line begins in that owner's text
  goes_on: Bool,  // whether the next line is part of the same value
}

pub fn Line.heading(self) -> Heading? {
  if @role is :heading(heading) { heading } else { none }
}

// Reads all of one owner's text. The outside text is read as if there were no sections in it.
pub fn Reader.lines(self, owned: [u8]) -> List<Line> {
  (wholes, ends) = split_lines(owned)
  var finder = values.EndFinder(wholes), lines = List<Line>()
  lines.reserve(wholes.size)

  // Each turn reads one line, and any later lines of a value that it begins.
  while lines.size < wholes.size {
    first = lines.size
    text = wholes[first].trim()
    var role = @role_of(text), last = first
    if @syntax == :general and edit role is :setting(rest) {
      last = finder.last_line(self, first)
      for later in wholes[first + 1..last + 1] { rest.extend(concat(["\n", later.trim()])) }
    }

    lines.push(Line { text, role, end: ends[first], goes_on: first < last })
    for at in first + 1..last + 1 {
      lines.push(Line { text: wholes[at].trim(), role: :later, end: ends[at], goes_on: at < last })
    }
  }

  if @syntax == :general { follow_backslashes(edit lines, wholes) }
  lines
}

// Each line of the text without its ending, and the offset at which the next one begins.
fn split_lines(text: [u8]) -> (List<[u8]>, List<Size>) {
  var wholes = List<[u8]>(), ends = List<Size>(), start = 0
  while start < text.size {
    end = min(start + text[start..].find_or_end('\n') + 1, text.size)
    wholes.push(without_utf8_marks(document.without_final_newline(text[start..end])))
    ends.push(end)
    start = end
  }

  (wholes, ends)
}

// A backslash continues a setting past any comments, but doesn't change what the next line is.
fn follow_backslashes(edit lines: [Line], wholes: [[u8]]) {
  var is_continued = false
  for at, edit line in lines {
    if line.role is not :comment {
      is_continued = line.role is :setting(_) | :later and ends_in_backslash(wholes[at])
    }

    if is_continued { line.goes_on = true }
  }
}

fn ends_in_backslash(whole: [u8]) -> Bool { whole.trim_end_chars("\r").ends_with("\\") }

// The outside lines that are below a section at the offset `from`, and above one at `to`.
pub fn lines_between(lines: [Line], from: Int, to: Int) -> [Line] {
  above = lines[..lines.partition_point(line => line.end <= to)]
  above[above.partition_point(line => line.end <= from)..]
}

fn Reader.role_of(self, text: [u8]) -> Role {
  if text.is_empty() { return :blank }
  if @is_comment(text) { return :comment }
  :heading(@parse_heading(text) else return :setting([]))
}

// A line's own mark comes right after the file's once the sections between them have gone.
fn without_utf8_marks(line: [u8]) -> [u8] {
  var rest = line
  while rest.strip_prefix(document.utf8_mark) is some(after) { rest = after }
  rest
}

pub fn Reader.is_comment(self, text: [u8]) -> Bool {
  may_begin_comment(text.first() else return false)
    and @comments.any(mark => text.starts_with(mark))
}

// Every comment mark is punctuation, so most text is ruled out without the cost of trying each.
fn may_begin_comment(c: u8) -> Bool { not (c.is_letter() or c.is_digit() or c.is_space()) }

pub fn last_heading(lines: [Line]) -> Heading? {
  claim (result is none) == every line in lines { line.heading() is none }
  claim result is none or any at, line in lines {
    line.heading() == result and every i in at + 1..lines.size { lines[i].heading() is none }
  }

  (try lines.last_where(line => line.heading() is not none)).heading()
}

pub fn Reader.last_heading_in(self, marked: Section) -> Heading? {
  last_heading(@lines(marked.inner_text()))
}

fn Reader.parse_heading(self, line: [u8]) -> Heading? {
  match @syntax {
    :general => @parse_bracketed(line)
    :ssh => parse_ssh_heading(line)
  }
}

pub fn Reader.split_setting(self, line: [u8]) -> (List<u8>, [u8]) {
  match @syntax {
    :general => @split_general(line)
    :ssh => split_ssh(line)
  }
}

fn parse_ssh_heading(line: [u8]) -> Heading? {
  (name, value) = split_ssh(line)
  keyword = try ["Host", "Match"].first_where(word => name.equals_no_case_ascii(word))
  if value.is_empty() { none } else { concat([keyword, " ", value.words().list().join(" ")]) }
}

// Splits `Key value` or `Key = value`.
fn split_ssh(line: [u8]) -> (List<u8>, [u8]) {
  (word, _) = line.cut_in(ssh_key_ends)
  rest = line[word.size..].trim_start()
  (key_name(:ssh, word), (rest.strip_prefix("=") else rest).trim_start())
}

// A key in the form in which it's compared.
pub fn key_name(syntax: Syntax, key: [u8]) -> List<u8> {
  match syntax {
    :general => key
    :ssh => key.lower_ascii()
  }
}

// A heading runs to the first `]` that only blanks or a comment follow. The space inside its first
// bracket, and inside those that end it, doesn't count.
fn Reader.parse_bracketed(self, line: [u8]) -> Heading? {
  rest = try line.strip_prefix("[")
  for at, c in rest {
    if c != ']' { continue }
    after = rest[at + 1..].trim_start()
    if after.is_empty() or @is_comment(after) {
      name = rest[..at].trim_end_chars("]")
      return concat(["[", name.trim(), rest[name.size..at + 1]])
    }
  }

  none
}

// Splits `key: value`, `key = value` or `key value`.
fn Reader.split_general(self, line: [u8]) -> (List<u8>, [u8]) {
  (name, value) = @cut_at_spaced_colon(line) else @cut_after_key(line)
  (name.words().list().join(" "), (value else []).trim())
}

// Cuts `key: value` or `key : value`, whatever the value holds.
fn Reader.cut_at_spaced_colon(self, line: [u8]) -> ([u8], [u8]?)? {
  (first_word, rest) = line.cut_in(blanks)

  // The value has begun already in `a=b: c` and `path:/bin: c`, but not in `dc:title: c`.
  if first_word.has('=') or (has_label(first_word) and @has_value(first_word.cut(':').1 else [])) {
    return none
  }

  if first_word.strip_suffix(":") is some(label) { return (label, rest) }
  (second_word, value) = (try rest).trim_start().cut_in(blanks)
  if second_word == ":".bytes { (first_word, value) } else { none }
}

// A key ends at the first space or colon. But it goes on to an equals sign if no value has begun by
// then, as in `export PATH=/bin` or `fruit:metadata = stream`.
fn Reader.cut_after_key(self, line: [u8]) -> ([u8], [u8]?) {
  (first_word, _) = line.cut_in(blanks)
  (name, value) = if has_label(first_word) { line.cut(':') } else { line.cut_in(blanks) }
  is_assignment = name.has('=') or (line.has('=') and not @has_value((value else []).cut('=').0))
  if is_assignment { line.cut('=') } else { (name, value) }
}

// Whether a word is like `port:80`, and isn't a URL or a numeric address.
fn has_label(word: [u8]) -> Bool {
  (label, some(rest)) = word.cut(':') else return false
  if label.is_empty() or label[0] == '[' { return false }
  if label[0].is_digit() and is_numeric_address(label, rest) { return false }
  is_hex_address = rest.has(':') and word.all(c => c == ':' or c.to_digit(16) is not none)
  not (is_hex_address or rest.starts_with(":") or rest.starts_with("//"))
}

// Whether a word that's been cut at its first colon begins as `10.0.0.1:http`, `8080:80` or
// `2a00:1450::1/64` does.
fn is_numeric_address(label: [u8], rest: [u8]) -> Bool {
  number = label[..label.skip(0, digits_and_dots)]
  (group, more) = rest.cut(':')
  number.count(c => c == '.') >= 3
    or (not label.any(c => c.is_letter()) and rest.first() is some('0'..='9'))
    or (more is not none and [label, group].all(part => part.all(c => c.to_digit(16) is not none)))
}

// Whether any of these words looks like part of a value, as in `http://host/?a` or `80 backlog`. A
// key may end in a number, as `Server 1` does.
fn Reader.has_value(self, text: [u8]) -> Bool {
  words = text.words().list()
  any at, word in words {
    word.has('/')
      or word[0] is '-' | '"' | '\''
      or @is_comment(word)
      or (word[0].is_digit() and at < words.size - 1)
  }
}
