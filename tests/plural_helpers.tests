// The declaration that the tests of plurals share.

import sentences { Declaration, Occurs, Part, count, value, wrapper }
import ./helpers { Element }

pub fn inbox_parts(occurs: Occurs = :once) -> List<Part<Element>> {
  [
    count("n"),
    count("k"),
    wrapper("inbox", :link("/inbox"), occurs, needs_words: true),
    wrapper("b", :bold, occurs: :any_number),
    value("name", occurs: :any_number),
  ]
}

pub fn verdict(
  source: Str,
  language: Str = "en",
  parts: List<Part<Element>> = inbox_parts(),
) -> Text {
  declaration = Declaration(parts)
  _ = declaration.check(language, source) catch rejection { return "{rejection}" }
  "accepted"
}
