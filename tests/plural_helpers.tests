// The declaration that the tests of plurals share.

import sentences { Count, Declaration, Occurs, Part, Sentence, count, value, wrapper }
import ./helpers { Element }

pub fn inbox_parts(occurs: Occurs = :once) -> List<Part<Element>> {
  [
    count("n"),
    count("k"),
    wrapper("inbox", :link("/inbox"), occurs, needs_words: true),
    wrapper("b", :bold, occurs: :any_number),
    value("name", occurs: :any_number),
  ]
}

pub fn verdict(
  source: Str,
  language: Str = "en",
  parts: List<Part<Element>> = inbox_parts(),
) -> Text {
  declaration = Declaration(parts)
  _ = declaration.check(language, source) catch rejection { return "{rejection}" }
  "accepted"
}

pub fn checked(source: Str, language: Str = "en") -> Sentence<Element> {
  Declaration(inbox_parts()).check(language, source)
}

// Renders a sentence as text, with each element in square brackets.
pub fn shown(sentence: Sentence<Element>, n: Int, k: Int = 0) -> Text {
  pieces = sentence.render(
    [("name", "Ann")],
    text => "{text}",
    (_, children) => "[{children.join("")}]",
    counts: [Count { name: "n", number: n }, Count { name: "k", number: k }],
  )

  pieces.join("")
}
