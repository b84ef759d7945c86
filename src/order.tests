import ./section { Section }

// Reads "a<b>c" as section a, before b and after c.
fn header_of(word: Str) -> Header {
  var header = Header { name: word[..1] }
  for at in 1..word.size by 2 {
    name: Name = word[at + 1..at + 2]
    if word[at] == '<' { header.before.push(name) } else { header.after.push(name) }
  }

  header
}

// A layout has a word for each section, and a dot for each line of outside text.
fn sections_of(layout: Str) -> List<Placed> {
  var sections = List<Placed>(), offset = 0
  for word in layout.words() {
    if word == "." {
      offset += 1
    } else {
      sections.push(Placed { offset, section: Section { header: header_of(word), bytes: [] } })
    }
  }

  sections
}

fn arranged(layout: Str, updated: Size) -> Text {
  var words = List<Text>(), offset = 0
  for placed in arrange(sections_of(layout), updated) {
    words.grow_by(placed.offset - offset, ".")
    words.push(placed.section.header.name)
    offset = placed.offset
  }

  words.grow_by(layout.count(".") - offset, ".")
  words.join(" ")
}

test "only the updated section moves, if that's enough" {
  expect arranged("a . b . c<a", 2) == "c a . b ."
  expect arranged("a . b . c>a<b", 2) == "a . c b ."
  expect arranged("a>b . b . c", 0) == ". b a . c"
}

test "other sections move when they have to" {
  expect arranged("a . b . c<a>b", 2) == "b c a . ."
  expect arranged("a . b c . d<a>c>b", 3) == "b c d a . ."
}

test "requests about an absent section still order the others" {
  expect arranged("a>x . b<x", 1) == "b a ."
  expect arranged("a>x . b<x", 0) == ". b a"
  expect arranged("a>x>c . b<x c", 2) == "c b a ."
}

test "a contradiction names each request in it" {
  lines = [
    "the ordering requests contradict each other:",
    "  a asks to come after c",
    "  b asks to come before c",
    "  b asks to come after a",
  ]

  expect arranged("a>c b>a<c c", 2) fails Problem { kind: :contradiction, message }
    and message == lines.join("\n")
  expect arranged(each("a<a", "a>a", "a<x>x"), 0) fails Problem { kind: :contradiction, .. }
}

type Index = u8 where it < 4

const orders = all_orders()

fn all_orders() -> List<Text> {
  var found: List<Text> = [""]
  for name in ["a", "b", "c", "d"] {
    found = found.flat_map(
      order => List.filled_by(order.size + 1, at => "{order[..at]}{name}{order[at..]}")
    )
  }

  found
}

// Each wish is (earlier, later, whether the earlier one asks).
fn satisfies(order: Str, wishes: [(Index, Index, Bool)]) -> Bool {
  wishes.all(((earlier, later, _)) => order.cut('a' + later).0.has('a' + earlier))
}

// The layout has the sections a, b and so on, with a line of outside text between each two, and
// `good` has all of their good orders. This works out from those where each should end up.
fn expect_fewest_moves(layout: Str, updated: Size, good: [Text]) {
  sections = sections_of(layout)
  places = List.filled_by(sections.size, at => at)
  lowered = places.map(at => {
    if at != updated { return at }
    places.last_where(other => is_never_after(other, updated, good)) else panic("it's one itself")
  })

  for placed in arrange(sections, updated) {
    at = Int(placed.section.header.name[0] - 'a')
    followers = places.filter(other => is_never_after(at, other, good))
    expect followers.map(other => lowered[other]).min() == placed.offset
  }
}

fn is_never_after(first: Int, second: Int, good: [Text]) -> Bool {
  good.all(order => not order.cut(u8('a' + first)).0.has(u8('a' + second)))
}

test "arranging agrees with trying every order" (
  wishes: List<(Index, Index, Bool)>,
  updated: Index,
) {
  set_time_limit(120s)
  expect_best_order(wishes, updated)

  // Most long lists contradict themselves, so this also tries those of them that one order meets.
  for order in orders {
    expect_best_order(wishes.filter(wish => satisfies(order, [wish])), updated)
  }
}

fn expect_best_order(wishes: [(Index, Index, Bool)], updated: Index) {
  var words: List<Text> = ["a", "b", "c", "d"]
  for (earlier, later, earlier_asks) in wishes {
    if earlier_asks {
      words[earlier].add("<{Char('a' + later)}")
    } else {
      words[later].add(">{Char('a' + earlier)}")
    }
  }

  layout = words.join(" . ")
  expect (first_unmet(sections_of(layout)) is none) == satisfies("abcd", wishes)
  if satisfies("abcd", wishes) {
    expect arranged(layout, updated) == "a . b . c . d"
  } else if orders.any(order => satisfies(order, wishes)) {
    order = arranged(layout, updated).replace(".", "").replace(" ", "")
    expect orders.has(order) and satisfies(order, wishes)
    expect_fewest_moves(layout, updated, orders.filter(good => satisfies(good, wishes)))
  } else {
    expect arranged(layout, updated) fails Problem { kind: :contradiction, .. }
  }
}

// Every way for `name` to ask to be before or after each of `others`, as a word of a layout.
fn words_for(name: Str, others: Str) -> List<Text> {
  var words: List<Text> = [name]
  for other in others.chars {
    words = words.flat_map(word => [word, "{word}<{other}", "{word}>{other}"])
  }

  words
}

// Whether the requests in a layout hold, if the sections are in this order.
fn suits(order: Str, layout: Str) -> Bool {
  sections_of(layout).all(placed => {
    header = placed.section.header
    (above, below) = order.cut_text(header.name)
    header.after.all(name => above.contains(name))
      and header.before.all(name => (below else "").contains(name))
  })
}

// Section d isn't installed. An order is good if d's installer would find a place in it.
test "requests about an absent section agree with trying it in every place" {
  set_time_limit(120s)
  for a in words_for("a", "bd") {
    for b in words_for("b", "cd") {
      for c in words_for("c", "ad") {
        layout = "{a} . {b} . {c}"
        good = orders.filter(order => suits(order, layout)).map(order => order.replace("d", ""))
        expect (first_unmet(sections_of(layout)) is none) == good.has("abc")
        for updated in 0..3 {
          if good.is_empty() {
            expect arranged(layout, updated) fails Problem { kind: :contradiction, .. }
          } else {
            expect good.has(arranged(layout, updated).replace(".", "").replace(" ", ""))
            expect_fewest_moves(layout, updated, good)
          }
        }
      }
    }
  }
}
