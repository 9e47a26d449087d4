import sentences { Declaration, NoUsableTranslation, Rejection, Sentence, wrapper }
import ./helpers { Element, tree }

const catalog: Map<Text, Text> = Map.of_pairs([
  ("ca", "Llegiu les condicions"),
  ("gl", "Le os <terms>termos</terms> <ad/>"),
  ("es", "Lee los <terms>términos</terms>"),
  ("en", "Read the <terms>terms</terms>"),
])

fn declaration() -> Declaration<Element> {
  Declaration<Element>([wrapper("terms", :link("/terms"))])
}

fn choose(languages: [Text], edit reports: List<Text>) -> Sentence<Element> {
  declaration()
    .choose(languages, language => catalog.get(language), rejection => reports.push("{rejection}"))
}

test "the first usable language wins, and later ones aren't looked at" {
  var reports = List<Text>()
  expect choose(["es", "ca", "en"], edit reports).language == "es"
  expect reports.is_empty()
}

test "each unusable translation is reported, and none of it is rendered" {
  var reports = List<Text>()
  sentence = choose(["ca", "gl", "en", "es"], edit reports)
  expect sentence.language == "en"
  expect tree(sentence) == [:text("Read the "), :element(:link("/terms"), [:text("terms")])]
  expect reports == [
    "ca: <terms>…</terms> is required, but is missing",
    `gl, line 1, column 29: this sentence has no part named 'ad'`,
  ]
}

test "a language with no translation is skipped without a report" {
  var reports = List<Text>()
  expect choose(["es-MX", "es"], edit reports).language == "es"
  expect reports.is_empty()
}

test "if nothing is usable, the failure has the reasons" {
  var reports = List<Text>()
  expect choose(["eu", "ca"], edit reports) fails NoUsableTranslation(failure)
    and "{failure}"
      == "no usable translation in [eu, ca]; ca: <terms>…</terms> is required, but is missing"
  expect reports.size == 1
  expect choose([], edit reports) fails NoUsableTranslation { languages: [], rejections: [] }
}

test "a strict caller can fail at the first rejection" {
  terms = declaration()
  expect terms.choose(
    ["ca", "en"],
    language => catalog.get(language),
    rejection => fail rejection,
  ) fails Rejection { language: "ca", .. }
}

data CatalogDown {}

test "a lookup that fails isn't taken for a missing translation" {
  terms = declaration()
  expect terms.choose(
    ["es", "en"],
    language => {
      if language == "es" { fail CatalogDown {} }
      catalog.get(language)
    },
    _ => {},
  ) fails CatalogDown {}
}
