// Finds where a value ends, if it's an array, a string in triple quotes or indented lines.
import ./reading { Reader }

const quote_chars = ascii_set("\"'")

// The string that a line of an array begins or ends in, if any.
table Quotes | mark: Str {
  unquoted   | ""
  double     | `"""`
  single     | "'''"
}

fn opening_quotes(text: [u8]) -> Quotes? {
  match text {
    ['"', '"', '"', ..] => :double
    ['\'', '\'', '\'', ..] => :single
    else => none
  }
}

// Finds the last line of each value in one owner's text.
pub type EndFinder {
  lines: [[u8]],
  closable: List<Closable>? = none,  // worked out when an array first goes on past its line
}

pub fn EndFinder.new(lines: [[u8]]) -> EndFinder { EndFinder { lines } }

// The last line of the setting that begins on the line `at`. A value that's never closed ends on
// the line where it began.
pub fn EndFinder.last_line(edit self, reader: Reader, at: Size) -> Int {
  last = match opening_of(reader, @lines[at]) {
    :one_line => none
    :indented => end_of_indented(@lines, at)
    :array(rest) => @end_of_array(reader, at, rest)
    :string(quotes, rest) => end_of_string(@lines, at, quotes, rest)
  }

  last else at
}

// How a setting's value begins. `rest` is what follows the bracket or the quotes on that line.
type Opening = one_line | indented | array(rest: [u8]) | string(Quotes, rest: [u8])

fn opening_of(reader: Reader, whole: [u8]) -> Opening {
  line = whole.trim()

  // Most lines are ruled out without the cost of splitting them.
  if not (line.ends_with("=") or may_open(line)) { return :one_line }

  (_, value) = reader.split_setting(line)
  if value.is_empty() and line.ends_with("=") and not is_indented(whole) { return :indented }
  if value.strip_prefix("[") is some(rest) { return :array(rest) }
  quotes = opening_quotes(value) else return :one_line
  :string(quotes, value[quotes.mark.size..])
}

fn may_open(line: [u8]) -> Bool {
  any at, c in line {
    c == '[' or (quote_chars.has(c) and opening_quotes(line[at..]) is not none)
  }
}

fn is_indented(line: [u8]) -> Bool {
  line.first() is some(' ' | '\t') and not line.trim().is_empty()
}

fn end_of_indented(lines: [[u8]], at: Size) -> Int {
  below = lines[at + 1..]
  count = below.find_where(line => not is_indented(line)) else below.size
  at + count
}

// Returns none if the string is never closed.
fn end_of_string(lines: [[u8]], at: Size, quotes: Quotes, rest: [u8]) -> Int? {
  if after_string(rest, quotes.mark) is not none { return at }
  between = try lines[at + 1..].find_where(line => after_string(line, quotes.mark) is not none)
  at + between + 1
}

// What follows the mark that closes a string. A backslash only escapes in double quotes.
fn after_string(text: [u8], mark: [u8]) -> [u8]? {
  var at = 0
  while at < text.size {
    if text[at] == mark[0] and text[at..].starts_with(mark) { return text[at + mark.size..] }
    at += if text[at] == '\\' and mark[0] == '"' { 2 } else { 1 }
  }

  none
}

// Returns none if the array is never closed.
fn EndFinder.end_of_array(edit self, reader: Reader, at: Size, rest: [u8]) -> Int? {
  var brackets = Brackets.of(reader, rest, :unquoted), depth = 1, last = at
  while brackets.closed < depth {
    depth += brackets.opened - brackets.closed
    last += 1
    if @closable_from(reader, last).beginning_in(brackets.ends_in) < depth { return none }
    brackets = Brackets.of(reader, @lines[last], brackets.ends_in)
  }

  last
}

// How many open brackets the text closes, from some line to its end. That depends on which string
// the line begins in. Without this, every array that's never closed would be read to the end.
data Closable { unquoted: Int = 0, double: Int = 0, single: Int = 0 }

fn Closable.beginning_in(self, quotes: Quotes) -> Int {
  match quotes {
    :unquoted => @unquoted
    :double => @double
    :single => @single
  }
}

fn EndFinder.closable_from(edit self, reader: Reader, at: Size) -> Closable {
  if @closable is some(known) { return known[at] }
  found = closable_from_each(reader, @lines)
  wanted = found[at]
  @closable = found
  wanted
}

// There's one more than there are lines, for the end of the text.
fn closable_from_each(reader: Reader, lines: [[u8]]) -> List<Closable> {
  var closable = List.filled(lines.size + 1, Closable {})
  for at, line in reverse lines {
    below = closable[at + 1]
    closable[at] = Closable {
      unquoted: Brackets.of(reader, line, :unquoted).closed_with(below),
      double: Brackets.of(reader, line, :double).closed_with(below),
      single: Brackets.of(reader, line, :single).closed_with(below),
    }
  }

  closable
}

// A line closes some brackets that were open before it, and then leaves some of its own open.
data Brackets { closed: Int = 0, opened: Int = 0, ends_in: Quotes }

// How many of the earlier brackets are closed by this line and the text below it, which has to
// close the line's own first.
fn Brackets.closed_with(self, below: Closable) -> Int {
  @closed + max(below.beginning_in(@ends_in) - @opened, 0)
}

fn Brackets.of(reader: Reader, line: [u8], begins_in: Quotes) -> Brackets {
  var found = Brackets { ends_in: begins_in }, rest = line
  var unpaired = List<u8>()  // A quote that the line doesn't close, as in it's, is plain text.
  while rest.first() is some(c) {
    if found.ends_in != :unquoted {
      mark = found.ends_in.mark
      rest = after_string(rest, mark) else break
      while rest.first() == mark[0] { rest = rest[1..] }  // The string may end in a quote.
      found.ends_in = :unquoted
    } else if opening_quotes(rest) is some(quotes) {
      found.ends_in = quotes
      rest = rest[quotes.mark.size..]
    } else if quote_chars.has(c) and not unpaired.has(c) {
      if after_string(rest[1..], rest[..1]) is some(after) {
        rest = after
      } else {
        unpaired.push(c)
      }
    } else if reader.is_comment(rest) {
      break
    } else {
      if c == '[' { found.opened += 1 }
      if c == ']' {
        if found.opened > 0 { found.opened -= 1 } else { found.closed += 1 }
      }

      rest = rest[1..]
    }
  }

  found
}
