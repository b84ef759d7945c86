fn begin(name: Str) -> Text { "# BEGIN managed-section {name}\n" }
fn end(name: Str) -> Text { "# END managed-section {name}\n" }

test "sections are taken out of the text around them" {
  first = "{begin("a")}x = 1\n{end("a")}"
  second = "{begin("b")}{end("b")}"
  document = parse("top\n{first}middle\n{second}bottom\n")
  expect document.outside == "top\nmiddle\nbottom\n".bytes
  expect document.sections.map(placed => placed.offset) == [4, 11]
  expect document.sections[0].section.bytes == first.bytes
  expect document.find("b") == 1
  expect document.find("c") is none
}

test "damaged markers are reported with their line" {
  expect parse("x\n{begin("a")}") fails Damage { line_number: 2, kind: :unclosed("a") }
  expect parse("x\n{end("a")}") fails Damage { line_number: 2, kind: :unopened("a") }
  expect parse(begin("a") + begin("b")) fails Damage { line_number: 1, kind: :unclosed("a") }
  expect parse(begin("a") + end("b")) fails Damage { line_number: 1, kind: :unclosed("a") }
  expect parse(begin("")) fails Damage { line_number: 1, kind: :nameless }
  expect parse((begin("a") + end("a")).repeat(2)) fails Damage {
    line_number: 3,
    kind: :repeated("a"),
  }
}

type Fragment = lf | cr | byte(u8) | whole_section(u8) | lone_begin | lone_end

fn Fragment.bytes(self) -> List<u8> {
  match self {
    :lf => ['\n']
    :cr => ['\r']
    :byte(byte) => [byte]
    :whole_section(n) => concat(["\n", begin("s{n}"), "k = {n}\r\n", end("s{n}").trim_end()])
    :lone_begin => concat([begin("lone")])
    :lone_end => concat([end("lone")])
  }
}

test "a file that can be read is written back byte for byte" (fragments: List<Fragment>) {
  contents = fragments.flat_map(fragment => fragment.bytes())
  document = parse(contents) catch _ { return }
  expect document.render() == contents
}

test "odd last lines are written back as they were" {
  contents = each("", "\n", "a", "a\r", "a\r\nb", "a\r\nb\r", "a\nb\r", "\r", "a\n\n")
  expect parse(contents).render() == contents.bytes
}
