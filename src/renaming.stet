// Gives a section another name where it stands, and says when that's refused.
import ./document { Document, Placed }
import ./order
import ./problem { Problem }
import ./section { Header, Name }

// Every section is where it was. The one that was `from` is now `to`, with the same lines and
// requests, and the others are the same byte for byte.
pub spec fn is_renamed(before: [Placed], after: [Placed], from: Name, to: Name) -> Bool {
  after.size == before.size and every at, was in before {
    if was.section.header.name == from {
      after[at].offset == was.offset
        and after[at].section.header == Header { ..was.section.header, name: to }
        and after[at].section.inner_lines() == was.section.inner_lines()
        and after[at].section.is_intact()
    } else {
      after[at] == was
    }
  }
}

pub fn renamed(current: Document, from: Name, to: Name) -> Document {
  proved require document.has_distinct_names(current.sections)
  claim if succeeds { is_renamed(current.sections, result.sections, from, to) }
  claim if succeeds and order.honors_requests(current.sections) {
    order.honors_requests(result.sections)
  }

  claim if succeeds and current.has_commented_out(from) {
    current.find(to) is not none or current.has_commented_out(to)
  }

  refuse_if_turning_on(current, from, to)
  at = current.find(from) else return current
  if current.find(to) is not none {
    fail Problem { kind: :clash, message: "sections {from} and {to} are both installed" }
  }

  // With a fresh checksum, the next `set` would overwrite the edit unawares.
  if current.sections[at].section.is_edited() {
    advice = "Undo the edit first, or set or remove {from} with --force."
    fail Problem { kind: :edited, message: "section {from} was edited by hand. {advice}" }
  }

  var next = copy current
  next.sections[at].section = current.sections[at].section.renamed(to)
  order.refuse_if_newly_unmet(next.sections, at, current.sections[at].section.header)
  next
}

// A section that's off mustn't come back, whether by the rename or by the `set` that follows it.
fn refuse_if_turning_on(current: Document, from: Name, to: Name) {
  if current.find(to) is not none { return }
  if current.has_commented_out(to) {
    if current.find(from) is none { return }  // That `set` is refused anyway.
    advice = "To turn it on, remove {from}, and set {to} with --force."
    fail Problem { kind: :edited, message: "section {to} was commented out by hand. {advice}" }
  }

  if current.has_commented_out(from) {
    advice = "To turn it on under its new name, set {to} with --force."
    fail Problem { kind: :edited, message: "section {from} was commented out by hand. {advice}" }
  }
}
