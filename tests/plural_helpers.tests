// The declaration that the tests of plurals share.

import sentences { Declaration, Occurs, Part, Sentence, count, value, wrapper }
import ./helpers { Element }

pub fn inbox_parts(occurs: Occurs = :once) -> List<Part<Element>> {
  [
    count("n"),
    count("k"),
    wrapper("inbox", :link("/inbox"), occurs, needs_words: true),
    wrapper("b", :bold, occurs: :any_number),
    value("name", occurs: :any_number),
  ]
}

pub fn checked(source: Str, language: Str = "en") -> Sentence<Element> {
  Declaration(inbox_parts()).check(language, source)
}
