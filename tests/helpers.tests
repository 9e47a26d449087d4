import sentences { Declaration, Part, Problem }

pub type Element = link(Text) | bold | icon

// Returns why a translation is rejected, or none if it's accepted.
pub fn problem_with(source: Str, parts: List<Part<Element>>) -> Problem? {
  declaration = Declaration(parts)
  _ = declaration.check("en", source) catch rejection { return rejection.problem }
  none
}
