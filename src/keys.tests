// Tests how lines are read (reading.stet and values.stet), by the settings that come of them.
import ./helpers { written, written_as_ssh }
import ./clashes

fn read_back(contents: Str) -> List<Text> {
  all_settings(document.parse(contents))
    .map(setting => "{setting.key.text()}|{setting.value.utf8_lossy()}")
}

fn clashing_keys(contents: Str) -> List<Text> {
  file = document.parse(contents)
  clashes.find_all(file.sections, all_settings(file)).map(clash => clash.key.text())
}

test "each common way to write a setting is read" {
  expect read_back("a=1\n  b  =  2 \r\nc: x=3\nPort\t22\nflag\nexport  PATH=/a:/b\nd=e: f")
    == ["a|1", "b|2", "c|x=3", "Port|22", "flag|", "export PATH|/a:/b", "d|e: f"]
  expect read_back("a:80\nb : x=1\nc:[::1]:80\nd :80") == ["a|80", "b|x=1", "c|[::1]:80", "d|:80"]
  expect read_back("path:/srv:\ndc:title: a") == ["path|/srv:", "dc:title|a"]
  expect read_back("\u{feff}a=1") == ["a|1"]
}

test "comments aren't settings, and a section's comment mark counts as one" {
  expect read_back("# a=1\n ; b=2\n\n") == []
  expect read_back("-- a=1\n{written("s", "").replace("#", "--")}") == []
}

test "a heading lasts until the next, across markers" {
  expect read_back("a=1\n[ x ] # note\n{written("s", "b=2\n[y]")}c=3\n[::1] local")
    == ["a|1", "[x] b|2", "[y] c|3", "[y] [::1]|local"]
}

test "keys under a heading with no name are like those under none" {
  expect read_back("[x]\na=1\n[ ]\nb=2") == ["[x] a|1", "b|2"]
}

test "a key clashes only if two owners give it different values" {
  expect clashing_keys(written("s", "a=1\nb=2") + written("t", "a = 1\nb = 3")) == ["b"]
  expect clashing_keys("a 1\n{written("s", "a 2")}") == ["a"]
  expect clashing_keys("a=1\n{written("s", "b=1\nb=2")}a=2\n") == []
  expect clashing_keys(written("s", "a=1\na=2") + written("t", "a=1")) == ["a"]
  expect clashing_keys(written("s", "[x]\na=1") + written("t", "[y]\na=2")) == []
}

table Spelling | text: Str {
  one_word     | "port"
  dotted       | "net.ipv4/conf"
  scoped       | "fruit:metadata"
  exported     | "export PATH"
  phrase       | "max open files"
  numbered     | "Server 1"
  starred      | "idmap config * : backend"
}

test "whatever follows a key's equals sign is its value" (key: Spelling, drawn: Text) {
  value = drawn.replace("\n", " ").trim()
  for separator in ["=", " = ", "\t="] {
    expect read_back("{key.text}{separator}{value}") == ["{key.text}|{value}"]
  }
}

test "once a value has begun, nothing later in the line changes the key" (drawn: Text) {
  set_time_limit(120s)
  start = each("80 ms", "/srv", "http://host", "-v", `"a`, "'a", "on #", "on ;", "run --now")
  value = "{start}{each("", "=", " = ", " a=")}{drawn.replace("\n", " ")}".trim()
  expect read_back("key{each(" ", ":", ": ", " : ")}{value}") == ["key|{value}"]
}

test "the colons in an address don't end a key" {
  address = each(
    "::1",
    "fe80::1%eth0",
    "fd00:1::2",
    "2001:db8::1",
    "aa:bb:cc:00:11:22",
    "127.0.0.1:80",
    "[::1]:80",
    "https://host/path",
  )

  expect read_back("{address} name") == ["{address}|name"]
}

test "a key ends at its colon, whatever number it begins with" (number: u16) {
  set_time_limit(120s)
  key = "{number}{each("fa", "g", "_key", ".4ghz", ".1x")}"
  value = each("on", "1", "add", "/srv", "sms:on", "http://host", "on # note")
  expect read_back("{key}{each(":", ": ", " : ")}{value}") == ["{key}|{value}"]
  expect read_back("{number}:on") == ["{number}|on"]
}

test "any address that begins with a digit is one word" (bytes: [u8; 4], groups: [u16; 2]) {
  ipv4 = bytes.map(byte => "{byte}").join(".")
  ipv6 = "2{(groups[0] % 4096).hex(3)}:{groups[1].hex(1)}"
  address = each(
    "{ipv4}{each("", "/8", "%eth0")}:{each("80", "http", "/export")}",
    "{ipv6}:{each(":1", ":1/64", ":1%eth0", ":{ipv4}", "0:0:0:0:0:1", ":1,::2")}",
    "0{(bytes[0] % 16).hex(1)}:{bytes[1].hex(2)}:cc:00:11:22",
    "{groups[0]}:{groups[1]}{each("", "/tcp")}",
  )

  expect read_back("{address} name") == ["{address}|name"]
}

fn read_as_ssh(contents: Str) -> List<Text> { read_back("{contents}\n{written_as_ssh("s", "")}") }

test "an ssh key is the first word, and its value follows at most one equals sign" {
  expect read_as_ssh("{each("Port", " pORT")}{each(" ", "\t", "=", " = ", "=\t")}22 ")
    == ["port|22"]
  expect read_as_ssh("SetEnv A=b\na==B\nb = = c\nc:d: e  F # note\nflag\n=x\n# a\n; b")
    == ["setenv|A=b", "a|=B", "b|= c", "c:d:|e  F # note", "flag|", "|x"]
}

test "an ssh heading is a Host or Match line with a value" {
  expect read_as_ssh("host=a \t B\nx 1\n MATCH all\nx 2") == ["Host a B x|1", "Match all x|2"]
  expect read_as_ssh("Host\nMatch =\n[db]\nHostName a")
    == ["host|", "match|", "[db]|", "hostname|a"]
}

test "ssh headings are only the same if their values have the same words in order" {
  mine = written_as_ssh("s", "Host a b\nUser me")
  expect clashing_keys("HOST = a\tb\nuser you\n{mine}") == ["Host a b user"]
  other = each("Host b a", "Host A b", "Host a", "Host *", "Match a b", "Host a b # note", "")
  expect clashing_keys("{other}\nUser you\n{mine}") == []
}

test "a backslash doesn't change which lines are headings or settings" {
  expect read_back("a = 1 \\\nb = 2 \\\n[x]\nc = 3") == ["a|1 \\", "b|2 \\", "[x] c|3"]
}

// Each leaves an array as deep as it was.
table Token    | text: Str {
  number       | "1,"
  row          | "[db]"
  pair         | `["b", 5433]`
  quoted_close | `"]"`
  quoted_open  | `"\"["`
  quoted_hash  | `"#"`
  raw          | `'[\'`
  apostrophe   | "it's\n"
  string       | "\"\"\"\n]\n[db]\n\\\"\"\"]\"\"\"\""
  raw_string   | "'''[\n\\'''"
  hash         | "# ] \"\"\"\n"
  semicolon    | ";[\n"
  assignment   | "\nport = 2\n"
  newline      | "\n"
}

type Element = token(Token) | nested(List<Element>)

fn array_of(elements: [Element]) -> Text {
  texts = elements.map(element => match element {
    :token(token) => "{token.text}"
    :nested(inner) => array_of(inner)
  })

  "[{texts.join(" ")}]"
}

table Later | text: Str {
  heading   | "[db]"
  setting   | "port = 2"
  comment   | "# a"
  open      | "rows = ["
  closed    | "]"
  backslash | "a \\ b"
}

type Value = array(List<Element>) | string(List<Later>, is_raw: Bool) | indented(List<Later>)

fn Value.text(self) -> Text {
  match self {
    :array(elements) => array_of(elements)
    :string(lines, is_raw) => {
      quotes = if is_raw { "'''" } else { `"""` }
      "{quotes}{lines.map(line => "\n{line.text}").join("")}{quotes}"
    }
    :indented(lines) => lines.map(line => "\n  {line.text}").join("")
  }
}

type Values = List<Value> where it.size <= 3

test "whatever a value holds, it's one setting, and the heading stays as it was" (values: Values) {
  set_time_limit(120s)
  settings = values.map(value => "key = {value.text()}\n").join("") + "last = 1\n"
  contents = "[top]\n{each(settings, written("s", settings))}".replace("\n", each("\n", "\r\n"))
  expected = values.map(value => value.text().split('\n').map(line => line.trim()).join("\n"))
  expect read_back(contents) == expected.map(value => "[top] key|{value}") + ["[top] last|1"]
}

test "a value that its owner never closes is one line" {
  start = each("[", "[[1]", "[ # ]", "[ \"]\"", "[ ''' ]", `"""`, `"""a\"""`, "'''a\"\"\"")
  expect read_back("a = {start}\n[x]\nb = 1") == ["a|{start}", "[x] b|1"]
  expect read_back("{written("s", "a = {start}")}[x]\n]'''\"\"\"")
    == ["a|{start}", "[x] ]'''\"\"\"|"]
}

test "a value can be closed inside one that never is" {
  expect read_back("a = [\nb = [\n[x]\n]\nc = 1") == ["a|[", "b|[\n[x]\n]", "c|1"]
}

test "an outside value goes on across a section, which is read by itself" {
  expect read_back("a = [\n{written("s", "b = ]")}[x]\n]") == ["a|[\n[x]\n]", "b|]"]
}

test "only an unindented key with a bare equals sign goes on, and only while lines are indented" {
  above =
    each(" a =", "a = 1", "a:", "a", "a = # b", "a = b=", "a =\n", "a =\n ", "a =\n# b", "a = \{")
  expect read_back("{above}\n  [x]\n  b = 1").last() == "[x] b|1"
}

test "a section's comment mark begins a comment in an array too" {
  expect read_back("a = [ // ]\n[x]\n]\n{written("s", "").replace("#", "//")}")
    == ["a|[ // ]\n[x]\n]"]
}

test "no value goes on in the ssh syntax" {
  expect read_as_ssh("a {each("[", "=", "'''")}\n  Host b\n  c ]'''").last() == "Host b c|]'''"
}

test "values of several lines clash if any line differs" {
  (start, end) = each(("[", "]"), ("'''", "'''"), ("", ""))
  theirs = "a = {start}\n  x=1\n{end}\n"
  expect clashing_keys(theirs + written("s", "a = {start}\n  x=2\n{end}")) == ["a"]
  expect clashing_keys(theirs + written("s", "a = {start}\n\tx=1\n{end}")) == []
  expect clashing_keys(theirs + written("s", "b = {start}\n  x=2\n{end}")) == []
}

table NamePart | text: Str {
  letter       | "a"
  open         | "["
  close        | "]"
  quote        | `"`
  words        | "b c"
  remark       | "d#"
}

type NameParts = List<NamePart> where 1 <= it.size <= 6

test "whatever a heading's name holds, it runs to the ] that ends the line" (parts: NameParts) {
  name = parts.map(part => part.text).join("")
  line = each("[{name}]", " [ {name} ]") + each("", " \t", " # see [db]", ";]")
  expect read_back("[top]\n{line}\nx = 1") == ["[{name}] x|1"]
  expect read_back("[top]\n[{name}] y\nx = 1").last() == "[top] x|1"
}
