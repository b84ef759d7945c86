// Gives a section another name where it stands, and says when that's refused.
import ./document { Document }
import ./problem { Problem }
import ./section { Name }

pub fn renamed(current: Document, from: Name, to: Name) -> Document {
  at = current.find(from) else return current
  if current.find(to) is not none {
    fail Problem { kind: :clash, message: "sections {from} and {to} are both installed" }
  }

  // With a fresh checksum, the next `set` would overwrite the edit unawares.
  if current.sections[at].section.is_edited() {
    advice = "Undo the edit first, or set or remove {from} with --force."
    fail Problem { kind: :edited, message: "section {from} was edited by hand. {advice}" }
  }

  var next = copy current
  next.sections[at].section = current.sections[at].section.renamed(to)
  next
}
