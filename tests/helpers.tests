// Helpers that any test can use, with any declaration.

import sentences { Count, Declaration, Part, Problem, Sentence }

pub type Element = link(Text) | bold | icon

// Returns why a translation is rejected, or none if it's accepted.
pub fn problem_with(source: Str, parts: List<Part<Element>>) -> Problem? {
  declaration = Declaration(parts)
  _ = declaration.check("en", source) catch rejection { return rejection.problem }
  none
}

// Returns a rejection's whole message, or "accepted".
pub fn verdict(source: Str, parts: List<Part<Element>>, language: Str = "en") -> Text {
  declaration = Declaration(parts)
  _ = declaration.check(language, source) catch rejection { return "{rejection}" }
  "accepted"
}

pub type Node = text(Text) | element(Element, List<Node>)

pub fn tree(
  sentence: Sentence<Element>,
  values: [(Str, Str)] = [],
  counts: [Count] = [],
) -> List<Node> {
  sentence.render(
    values,
    text => Node.text(text),
    (element, children) => Node.element(element, children),
    counts,
  )
}

// Renders a sentence as text, with each element in square brackets. It gives the usual values and
// counts, and the sentence ignores any that it didn't declare.
pub fn shown(
  sentence: Sentence<Element>,
  n: Int = 2,
  k: Int = 0,
  n_text: Str? = none,
  title: Str = "",
  name: Str = "Ann",
) -> Text {
  pieces = sentence.render(
    [("title", title), ("name", name)],
    text => "{text}",
    (_, children) => "[{children.join("")}]",
    counts: [Count { name: "n", number: n, text: n_text }, Count { name: "k", number: k }],
  )

  pieces.join("")
}

pub fn every_char() -> List<Char> {
  List.filled_by(0x110000, code => u32(code)).filter_map(code => Char.of(code))
}

// Whether a translation is accepted with a character, escaped if it has to be, in place of its ◦.
pub fn accepts_char(declaration: Declaration<Element>, source: Str, c: Char) -> Bool {
  escape = if c is '<' | '{' | '}' | '\\' { `\` } else { "" }
  _ = declaration.check("en", source.replace("◦", "{escape}{c}")) catch _ { return false }
  true
}
