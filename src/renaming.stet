// Gives a section another name where it stands, and says when that's refused.
import ./document { Document }
import ./order
import ./problem { Problem }
import ./section { Name }

pub fn renamed(current: Document, from: Name, to: Name) -> Document {
  refuse_if_commented_out(current, from, to)
  at = current.find(from) else return current
  if current.find(to) is not none {
    fail Problem { kind: :clash, message: "sections {from} and {to} are both installed" }
  }

  // With a fresh checksum, the next `set` would overwrite the edit unawares.
  if current.sections[at].section.is_edited() {
    advice = "Undo the edit first, or set or remove {from} with --force."
    fail Problem { kind: :edited, message: "section {from} was edited by hand. {advice}" }
  }

  var next = copy current
  next.sections[at].section = current.sections[at].section.renamed(to)
  order.refuse_if_newly_unmet(next.sections, at, current.sections[at].section.header)
  next
}

// A section that's off mustn't come back, whether by the rename or by the `set` that follows it.
fn refuse_if_commented_out(current: Document, from: Name, to: Name) {
  if current.find(to) is not none { return }
  if current.has_commented_out(to) {
    if current.find(from) is none { return }  // That `set` is refused anyway.
    advice = "To turn it on, remove {from}, and set {to} with --force."
    fail Problem { kind: :edited, message: "section {to} was commented out by hand. {advice}" }
  }

  if current.has_commented_out(from) {
    advice = "To turn it on under its new name, set {to} with --force."
    fail Problem { kind: :edited, message: "section {from} was commented out by hand. {advice}" }
  }
}
