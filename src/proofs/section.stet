// Lemmas about how a section's text splits into lines, and what its checksum covers.
part of section

proof fn lines_are_bare(text: [u8]) {
  claim every line in lines_of(text) { is_bare(line) }
}

proof fn adds_a_line(text: [u8], line: [u8], newline: [u8]) {
  require text.is_empty() or text.last() == '\n'
  require is_bare(line), is_newline(newline)
  claim lines_of(text + line + newline) == lines_of(text) + [line]

  prove (line + newline).line_list() == [line]
  prove line.trim_end_chars("\r") == line
}

spec fn is_one_line(text: [u8]) -> Bool {
  not text.is_empty() and not text[..text.size - 1].has('\n')
}

proof fn lines_join(text: [u8], rest: [u8]) {
  decreases text.size
  require text.is_empty() or text.last() == '\n'
  claim lines_of(text + rest) == lines_of(text) + lines_of(rest)

  if not text.is_empty() { lines_join(text[text.find_or_end('\n') + 1..], rest) }
}

proof fn ending_is_dropped(line: [u8], ending: [u8]) {
  require is_bare(line), not line.is_empty()
  require every at, c in ending { c == '\r' or (c == '\n' and at == ending.size - 1) }
  claim lines_of(line + ending) == [line]
}

proof fn splits_into_three(text: [u8], start: Int, end: Int) {
  require 0 < start <= end < text.size, text[start - 1] == '\n', text[end - 1] == '\n'
  require is_one_line(text[..start]), is_one_line(text[end..])

  spec lines = lines_of(text)
  claim lines.size >= 2 and lines[1..lines.size - 1] == lines_of(text[start..end])

  lines_join(text[..end], text[end..])
}

proof fn carries_checksum(section: Section) {
  require section.is_intact()
  claim codec.hex_decoded(lines_of(section.bytes)[0].last_items(16))
    == some(digest_of(section.header, section.inner_lines()))

  spec digest = digest_of(section.header, section.inner_lines())
  codec.hex_round_trip(digest)
}

// The text that's summed has the whole body, and a title from which both markers follow.
proof fn same_text_same_lines(was: Section, now: Section) {
  require was.is_intact(), now.is_intact()
  require summed_text(was.header, was.inner_lines()) == summed_text(now.header, now.inner_lines())
  claim lines_of(now.bytes) == lines_of(was.bytes)

  lines_are_bare(now.bytes)
  joining_is_injective(
    title_of(was.header),
    was.inner_lines(),
    title_of(now.header),
    now.inner_lines(),
  )
  title_names_its_section(was.header)
  title_names_its_section(now.header)
}

proof fn joining_is_injective(first: [u8], rest: [[u8]], other_first: [u8], other_rest: [[u8]]) {
  decreases rest.size
  require not first.has('\n'), every line in rest { not line.has('\n') }
  require not other_first.has('\n'), every line in other_rest { not line.has('\n') }
  require first + rest.flat_map(line => ['\n'] + line)
    == other_first + other_rest.flat_map(line => ['\n'] + line)
  claim first == other_first and rest == other_rest

  first_line_ends(first, rest)
  first_line_ends(other_first, other_rest)
  if rest.size > 0 and other_rest.size > 0 {
    joining_is_injective(rest[0], rest[1..], other_rest[0], other_rest[1..])
  }
}

proof fn first_line_ends(first: [u8], rest: [[u8]]) {
  require not first.has('\n')

  spec text = first + rest.flat_map(line => ['\n'] + line)
  claim text.find_or_end('\n') == first.size and text[..first.size] == first
  claim rest.is_empty() == (text.size == first.size)
  claim if rest.size > 0 {
    text[first.size + 1..] == rest[0] + rest[1..].flat_map(line => ['\n'] + line)
  }
}

proof fn title_names_its_section(header: Header) {
  spec title = title_of(header)
  spec rest = title[header.comment.size + " BEGIN managed-section ".size..]
  claim header.comment == title[..title.find_or_end(' ')]
  claim header.name == rest[..rest.find_or_end(' ')]
}
