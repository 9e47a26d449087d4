// The prover checks a function that takes closures only for the closures that it's given, so this
// file gives it some. The package's users can't import it.

import ./sentences { Declaration, NoUsableTranslation, Rejection, Sentence }
import ./src/syntax { Token }

spec fn is_usable(declaration: Declaration<Int>, catalog: Map<Text, Text>, language: Str) -> Bool {
  catalog.get(language) is some(source) and declaration.check(language, source) succeeds
}

spec fn rejection_of(
  declaration: Declaration<Int>,
  catalog: Map<Text, Text>,
  language: Str,
) -> Rejection? {
  source = try catalog.get(language)
  if declaration.check(language, source) fails rejection { rejection } else { none }
}

pub fn choose_from_catalog(
  declaration: Declaration<Int>,
  languages: [Text],
  catalog: Map<Text, Text>,
  edit reports: List<Rejection>,
) -> Sentence<Int> {
  // A reader gets the first of their languages that's usable, and nothing only if none is.
  spec first = languages.find_where(language => is_usable(declaration, catalog, language))

  claim succeeds == (first is not none)
  claim if succeeds and first is some(at) { result.language == languages[at] }

  // The sentence is that language's own translation.
  claim if succeeds {
    catalog.get(result.language) is some(source)
      and identical(result, declaration.check(result.language, source))
  }

  // Every rejection on the way is reported, once and in order, and a failure has them all.
  spec passed_over = languages[..first else languages.size]
  spec rejections = passed_over.filter_map(language => rejection_of(declaration, catalog, language))

  claim reports == old reports + rejections
  claim if fails NoUsableTranslation(failure) {
    failure.languages == languages and failure.rejections == rejections
  }

  declaration.choose(
    languages,
    language => catalog.get(language),
    rejection => reports.push(rejection),
  )
}

// A wrapper is built when it closes, since its children have to be built first.
spec fn element_for(token: Token, declaration: Declaration<Int>) -> Int? {
  :tag(tag) = token else return none
  if tag.form is :close | :object { declaration.elements.value.get(tag.name) } else { none }
}

pub fn elements_built(sentence: Sentence<Int>, values: [(Str, Str)]) -> List<Int> {
  // Whatever the values are, each wrapper and object is built once, from the element that was
  // declared for its name, and nothing else is built.
  claim if succeeds {
    result == sentence.tokens.filter_map(token => element_for(token, sentence.declaration))
  }

  claim if succeeds {
    result.size
      == sentence.tokens.count(token => token is :tag(tag) and tag.form is :close | :object)
  }

  var built = List<Int>()
  _ = sentence.render(
    values,
    _ => 0,
    (element, _) => {
      built.push(element)
      0
    },
  )

  built
}
