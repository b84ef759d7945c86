// With these, every quote is a triple one, and every line can be read a piece at a time.
table Piece | text: Str {
  open      | "["
  close     | "]"
  double    | `""" `
  single    | "''' "
  comment   | "#"
}

type Pieces = List<Piece> where it.size <= 4
type Lines = List<Pieces> where it.size <= 8

// Reads on from the bracket that begins the value on the line `start`.
fn closing_line(lines: [Pieces], start: Int) -> Int? {
  var depth = 0, string: Piece? = none
  for at in start..lines.size {
    for piece in [Piece.open] + lines[at][..] {
      match piece {
        _ if string is not none => if string == piece { string = none }
        :double | :single => string = piece
        :comment => break
        :open => depth += 1
        :close => depth -= 1
      }

      if depth == 0 { return at }
    }
  }

  none
}

test "an array ends where reading on from it finds its end, if it has one" (drawn: Lines) {
  texts = drawn.map(pieces => "key = [{pieces.map(piece => piece.text).join("")}")
  lines = texts.map(text => text.bytes)
  var finder = EndFinder(lines)
  for at in 0..lines.size {
    expect finder.last_line(Reader.of([]), at) == (closing_line(drawn, at) else at)
  }
}
