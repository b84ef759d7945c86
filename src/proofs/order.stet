// Lemmas about the places where one section can go among the others.
part of order

proof fn fitting_honors_requests(sections: [Placed], at: Int) {
  require 0 <= at < sections.size
  claim if fits_at(sections.without(at), sections[at].section.header, at) {
    honors_requests(sections)
  }
}

pub proof fn all_but_skips(sections: [Placed], at: Int, name: Name) {
  require 0 <= at < sections.size, sections[at].section.header.name == name
  claim all_but(sections, name) == all_but(sections.without(at), name)
}

pub proof fn all_but_one(sections: [Placed], at: Int, name: Name) {
  require 0 <= at < sections.size, sections[at].section.header.name == name
  require document.has_distinct_names(sections)
  claim all_but(sections, name) == sections.without(at)
}
