// The prover checks a function that takes closures only for the closures that it's given, so this
// file gives it some. The package's users can't import it.

part proofs/rendering, proofs/words

import ./sentences {
  Declaration, NoUsableTranslation, Rejection, Sentence, gives_each_once, is_true_of_values,
  values_by_name,
}
import ./src/checks { Rules }
import ./src/output { assemble }
import ./src/syntax { Token }
import ./src/validity

spec fn is_usable(declaration: Declaration<Int>, catalog: Map<Text, Text>, language: Str) -> Bool {
  catalog.get(language) is some(source) and declaration.check(language, source) succeeds
}

spec fn rejection_of(
  declaration: Declaration<Int>,
  catalog: Map<Text, Text>,
  language: Str,
) -> Rejection? {
  source = try catalog.get(language)
  if declaration.check(language, source) fails rejection { rejection } else { none }
}

pub fn choose_from_catalog(
  declaration: Declaration<Int>,
  languages: [Text],
  catalog: Map<Text, Text>,
  edit reports: List<Rejection>,
) -> Sentence<Int> {
  claim terminates
  claim never panics

  // A reader gets the first of their languages that's usable, and nothing only if none is.
  spec first = languages.find_where(language => is_usable(declaration, catalog, language))

  claim succeeds == (first is not none)
  claim if succeeds and first is some(at) { result.language == languages[at] }

  // The sentence is that language's own translation.
  claim if succeeds {
    catalog.get(result.language) is some(source)
      and identical(result, declaration.check(result.language, source))
  }

  // Every rejection on the way is reported, once and in order, and a failure has them all.
  spec passed_over = languages[..first else languages.size]
  spec rejections = passed_over.filter_map(language => rejection_of(declaration, catalog, language))

  claim reports == old reports + rejections
  claim if fails NoUsableTranslation(failure) {
    failure.languages == languages and failure.rejections == rejections
  }

  declaration.choose(
    languages,
    language => catalog.get(language),
    rejection => reports.push(rejection),
  )
}

// A wrapper is built when it closes, since its children have to be built first.
spec fn element_for(token: Token, declaration: Declaration<Int>) -> Int? {
  :tag(tag) = token else return none
  if tag.form is :close | :object { declaration.elements.value.get(tag.name) } else { none }
}

pub fn elements_built(sentence: Sentence<Int>, values: [(Str, Str)]) -> List<Int> {
  claim terminates
  claim never panics

  // Only the names of the values can make it fail, and never their text or the language.
  claim succeeds == gives_each_once(values, sentence.declaration.rules.value)
  claim if fails error {
    is_true_of_values(error, values, sentence.declaration.rules.value)
  }

  // Whatever the values are, each wrapper and object is built once, from the element that was
  // declared for its name, and nothing else is built.
  claim if succeeds {
    result == sentence.tokens.filter_map(token => element_for(token, sentence.declaration))
  }

  claim if succeeds {
    result.size
      == sentence.tokens.count(token => token is :tag(tag) and tag.form is :close | :object)
  }

  var built = List<Int>()
  _ = sentence.render(
    values,
    _ => 0,
    (element, _) => {
      built.push(element)
      0
    },
  )

  built
}

// An output that loses nothing: each byte of text, and where each element starts and ends.
pub type Mark = byte(u8) | start | end(Int)
pub type Marks = List<Mark>

// The proof has to name a type that the two functions below could fail with, though they never do.
pub data Failure {}

fn text_marks(text: Str) -> Marks { text.bytes.map(byte => Mark.byte(byte)) }

fn element_marks(element: Int, take children: List<Marks>) -> Marks {
  var marks: Marks = [:start]
  marks.append(children.flat_map(child => child))
  marks.push(:end(element))
  marks
}

spec fn joined(pieces: [Marks]) -> [Mark] { pieces.flat_map(piece => piece) }

spec fn as_text(bytes: [u8]) -> [Mark] { bytes.map(byte => Mark.byte(byte)) }

// The defaults are never used for a Sentence, which has an element or a value for each of its tags.
spec fn marks_for(token: Token, elements: Map<Text, Int>, values: Map<Text, Text>) -> [Mark] {
  match token {
    :text(text) => as_text(text.bytes)
    :tag(tag) => match tag.form {
      :value => as_text((values.get(tag.name) else "").bytes)
      :open => [Mark.start]
      :close => [Mark.end(elements.get(tag.name) else 0)]
      :object => [Mark.start, Mark.end(elements.get(tag.name) else 0)]
    }
    :number(count) => as_text((values.get(count.name.value) else "").bytes)
    else => []
  }
}

// The output is the translation, in its order and nesting, with nothing lost or added. Each tag has
// its own element, and each value is there as text, byte for byte.
pub proof fn renders_as_written(sentence: Sentence<Int>, values: [(Str, Str)]) {
  spec elements = sentence.declaration.elements.value
  spec rules = sentence.declaration.rules.value

  claim if sentence.render<Marks, Failure>(values, text_marks, element_marks) returns pieces {
    values_by_name(values, rules) returns by_name
      and joined(pieces) == sentence.tokens.flat_map(token => marks_for(token, elements, by_name))
  }

  if values_by_name(values, rules) returns by_name {
    assembles_as_written(sentence.tokens, elements, by_name)
  }
}

// A reader never gets from the start of a wrapper that needs words to its end without passing some.
// They're in the translation's own text, which is rendered as written whatever the values are.
pub proof fn has_words_to_click(sentence: Sentence<Int>, name: Str, start: Int, end: Int) {
  require 0 <= start < end < sentence.tokens.size
  require sentence.declaration.rules.value.get(name) is some(rule) and rule.needs_words
  require validity.is_tag(sentence.tokens[start], :open, name)
  require validity.is_tag(sentence.tokens[end], :close, name)
  claim any at in start..end { validity.shows_words(sentence.tokens[at]) }

  stays_open_until_words(sentence.tokens, sentence.declaration.rules.value, name, start, end)
  innermost_starts_last(sentence.tokens[..end])
}
