// The prover checks a function that takes closures only for the closures that it's given, so this
// file gives it some. The package's users can't import it.

import ./sentences { Declaration, Rejection, Sentence }

spec fn is_usable(declaration: Declaration<Int>, catalog: Map<Text, Text>, language: Str) -> Bool {
  catalog.get(language) is some(source) and declaration.check(language, source) succeeds
}

pub fn choose_from_catalog(
  declaration: Declaration<Int>,
  languages: [Text],
  catalog: Map<Text, Text>,
) -> Sentence<Int> {
  // A reader gets the first of their languages that's usable, and nothing only if none is.
  spec first = languages.find_where(language => is_usable(declaration, catalog, language))

  claim succeeds == (first is not none)
  claim if succeeds and first is some(at) { result.language == languages[at] }

  declaration.choose(languages, language => catalog.get(language), _ => {})
}
