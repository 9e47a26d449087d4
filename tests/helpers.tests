import sentences { Count, Declaration, Part, Problem, Sentence }

pub type Element = link(Text) | bold | icon

// Returns why a translation is rejected, or none if it's accepted.
pub fn problem_with(source: Str, parts: List<Part<Element>>) -> Problem? {
  declaration = Declaration(parts)
  _ = declaration.check("en", source) catch rejection { return rejection.problem }
  none
}

pub type Node = text(Text) | element(Element, List<Node>)

pub fn tree(
  sentence: Sentence<Element>,
  values: [(Str, Str)] = [],
  counts: [Count] = [],
) -> List<Node> {
  sentence.render(
    values,
    text => Node.text(text),
    (element, children) => Node.element(element, children),
    counts,
  )
}

pub fn every_char() -> List<Char> {
  List.filled_by(0x110000, code => u32(code)).filter_map(code => Char.of(code))
}
