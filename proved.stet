// The prover checks a function that takes closures only for the closures that it's given, so this
// file gives it some. The package's users can't import it.

import ./sentences { Declaration, NoUsableTranslation, Rejection, Sentence }
import ./src/output { assemble }
import ./src/syntax { Token }

spec fn is_usable(declaration: Declaration<Int>, catalog: Map<Text, Text>, language: Str) -> Bool {
  catalog.get(language) is some(source) and declaration.check(language, source) succeeds
}

spec fn rejection_of(
  declaration: Declaration<Int>,
  catalog: Map<Text, Text>,
  language: Str,
) -> Rejection? {
  source = try catalog.get(language)
  if declaration.check(language, source) fails rejection { rejection } else { none }
}

pub fn choose_from_catalog(
  declaration: Declaration<Int>,
  languages: [Text],
  catalog: Map<Text, Text>,
  edit reports: List<Rejection>,
) -> Sentence<Int> {
  // A reader gets the first of their languages that's usable, and nothing only if none is.
  spec first = languages.find_where(language => is_usable(declaration, catalog, language))

  claim succeeds == (first is not none)
  claim if succeeds and first is some(at) { result.language == languages[at] }

  // The sentence is that language's own translation.
  claim if succeeds {
    catalog.get(result.language) is some(source)
      and identical(result, declaration.check(result.language, source))
  }

  // Every rejection on the way is reported, once and in order, and a failure has them all.
  spec passed_over = languages[..first else languages.size]
  spec rejections = passed_over.filter_map(language => rejection_of(declaration, catalog, language))

  claim reports == old reports + rejections
  claim if fails NoUsableTranslation(failure) {
    failure.languages == languages and failure.rejections == rejections
  }

  declaration.choose(
    languages,
    language => catalog.get(language),
    rejection => reports.push(rejection),
  )
}

pub fn elements_built(
  tokens: [Token],
  elements: Map<Text, Int>,
  values: Map<Text, Text>,
) -> List<Int> {
  // Whatever the values are, one element is built for each wrapper and object in the translation,
  // and it's a declared one.
  claim result.size == tokens.count(token => token is :tag(tag) and tag.form is :close | :object)
  claim every element in result {
    any _, declared in elements { declared == element }
  }

  var built = List<Int>()
  _ = assemble(
    tokens,
    elements,
    values,
    _ => 0,
    (element, _) => {
      built.push(element)
      0
    },
  )

  built
}
