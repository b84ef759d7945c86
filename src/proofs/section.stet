// Lemmas about how a section's text splits into lines.
part of section

proof fn lines_are_bare(text: [u8]) {
  claim every line in lines_of(text) { is_bare(line) }

  lines_have_no_newline(text)
}

proof fn lines_have_no_newline(text: [u8]) {
  claim every line in text.line_list() { not line.has('\n') }
}

proof fn adds_a_line(text: [u8], line: [u8], newline: [u8]) {
  require text.is_empty() or text.last() == '\n'
  require is_bare(line), is_newline(newline)
  claim lines_of(text + line + newline) == lines_of(text) + [line]

  lines_join(text, line + newline)
  prove (line + newline).find_or_end('\n') == line.size + newline.size - 1
  prove (line + newline).line_list() == [line]
  prove line.trim_end_chars("\r") == line
}

proof fn lines_join(text: [u8], rest: [u8]) {
  decreases text.size
  require text.is_empty() or text.last() == '\n'
  claim (text + rest).line_list() == text.line_list() + rest.line_list()

  if text.is_empty() { return }
  end = text.find_or_end('\n')
  prove (text + rest).find_or_end('\n') == end
  prove (text + rest)[end + 1..] == text[end + 1..] + rest
  lines_join(text[end + 1..], rest)
}
