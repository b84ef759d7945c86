// Finds where a value ends, if it's an array, a string in triple quotes or indented lines.
import ./reading { Reader }

const quote_chars = ascii_set("\"'")

// The string that a line of an array begins or ends in, if any.
table Quotes | mark: Str {
  unquoted   | ""
  double     | `"""`
  single     | "'''"
}

fn opening_quotes(text: [u8]) -> Quotes? {
  match text {
    ['"', '"', '"', ..] => :double
    ['\'', '\'', '\'', ..] => :single
    else => none
  }
}

// The lines of one owner's text.
pub type Search { lines: [[u8]], closable: List<[Int; 3]> = [] }

pub fn Search.new(lines: [[u8]]) -> Search { Search { lines } }

// The last line of the setting that begins on the line `at`.
pub fn Search.last_line(edit self, reader: Reader, at: Size) -> Int {
  line = @lines[at].trim()

  // Most lines are ruled out without the cost of splitting them.
  if not (line.ends_with("=") or may_open(line)) { return at }

  (_, value) = reader.split_setting(line)
  below = @lines[at + 1..]
  if value.is_empty() and line.ends_with("=") and not is_indented(@lines[at]) {
    return at + (below.find_where(next => not is_indented(next)) else below.size)
  }

  if value.strip_prefix("[") is some(rest) { return @end_of_array(reader, at, rest) }
  mark = (opening_quotes(value) else return at).mark
  if after_string(value[mark.size..], mark) is not none { return at }
  at + 1 + (below.find_where(next => after_string(next, mark) is not none) else return at)
}

fn may_open(line: [u8]) -> Bool {
  any at, c in line {
    c == '[' or (quote_chars.has(c) and opening_quotes(line[at..]) is not none)
  }
}

fn is_indented(line: [u8]) -> Bool {
  line.first() is some(' ' | '\t') and not line.trim().is_empty()
}

// What follows the mark that closes a string. A backslash only escapes in double quotes.
fn after_string(text: [u8], mark: [u8]) -> [u8]? {
  var at = 0
  while at < text.size {
    if text[at] == mark[0] and text[at..].starts_with(mark) { return text[at + mark.size..] }
    at += if text[at] == '\\' and mark[0] == '"' { 2 } else { 1 }
  }

  none
}

// `rest` is what follows the first bracket. An array that's never closed ends where it began.
fn Search.end_of_array(edit self, reader: Reader, at: Size, rest: [u8]) -> Int {
  var brackets = Brackets.of(reader, rest, :unquoted), depth = 1, last = at
  while brackets.closed < depth {
    depth += brackets.opened - brackets.closed
    last += 1
    if @closable.is_empty() { @closable = closable_from_each(reader, @lines) }
    if @closable[last][Int(brackets.ends_in)] < depth { return at }
    brackets = Brackets.of(reader, @lines[last], brackets.ends_in)
  }

  last
}

// How many open brackets the text closes, from each line on, for each string that the line might
// begin in. Without this, every array that's never closed would be read to the end of the text.
fn closable_from_each(reader: Reader, lines: [[u8]]) -> List<[Int; 3]> {
  var closable: List<[Int; 3]> = List.filled(lines.size + 1, [0; 3])
  for at, line in reverse lines {
    for quotes in Quotes.all {
      brackets = Brackets.of(reader, line, quotes)
      later = closable[at + 1][Int(brackets.ends_in)]
      closable[at][Int(quotes)] = brackets.closed + max(later - brackets.opened, 0)
    }
  }

  closable
}

// A line closes some brackets that were open before it, and then leaves some of its own open.
data Brackets { closed: Int = 0, opened: Int = 0, ends_in: Quotes }

fn Brackets.of(reader: Reader, line: [u8], begins_in: Quotes) -> Brackets {
  var found = Brackets { ends_in: begins_in }, rest = line
  var unpaired = List<u8>()  // A quote that the line doesn't close, as in it's, is plain text.
  while rest.first() is some(c) {
    if found.ends_in != :unquoted {
      mark = found.ends_in.mark
      rest = after_string(rest, mark) else break
      while rest.first() == mark[0] { rest = rest[1..] }  // The string may end in a quote.
      found.ends_in = :unquoted
    } else if opening_quotes(rest) is some(quotes) {
      found.ends_in = quotes
      rest = rest[quotes.mark.size..]
    } else if quote_chars.has(c) and not unpaired.has(c) {
      if after_string(rest[1..], rest[..1]) is some(after) {
        rest = after
      } else {
        unpaired.push(c)
      }
    } else if not (c.is_letter() or c.is_digit() or c.is_space()) and reader.is_comment(rest) {
      break
    } else {
      if c == '[' { found.opened += 1 }
      if c == ']' {
        if found.opened > 0 { found.opened -= 1 } else { found.closed += 1 }
      }

      rest = rest[1..]
    }
  }

  found
}
