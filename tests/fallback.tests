import sentences {
  Count, Declaration, NoUsableTranslation, Rejection, Sentence, count, object, wrapper,
}
import ./helpers { Element, tree }

const catalog: Map<Text, Text> = Map.of_pairs([
  ("ca", "Llegiu les condicions"),
  ("gl", "Le os <terms>termos</terms> <ad/>"),
  ("es", "Lee los <terms>términos</terms>"),
  ("en", "Read the <terms>terms</terms>"),
])

fn declaration() -> Declaration<Element> {
  Declaration<Element>([wrapper("terms", :link("/terms"))])
}

fn choose(languages: [Text], edit reports: List<Text>) -> Sentence<Element> {
  declaration()
    .choose(languages, language => catalog.get(language), rejection => reports.push("{rejection}"))
}

test "the first usable language wins, and later ones aren't looked at" {
  var reports = List<Text>()
  expect choose(["es", "ca", "en"], edit reports).language == "es"
  expect reports.is_empty()
}

test "each unusable translation is reported, and none of it is rendered" {
  var reports = List<Text>()
  sentence = choose(["ca", "gl", "en", "es"], edit reports)
  expect sentence.language == "en"
  expect tree(sentence) == [:text("Read the "), :element(:link("/terms"), [:text("terms")])]
  expect reports == [
    "ca: <terms>…</terms> is required, but is missing",
    `gl, line 1, column 29: this sentence has no part named 'ad'`,
  ]
}

test "a language with no translation is skipped without a report" {
  var reports = List<Text>()
  expect choose(["es-MX", "es"], edit reports).language == "es"
  expect reports.is_empty()
}

test "if nothing is usable, the failure has the reasons" {
  var reports = List<Text>()
  expect choose(["eu", "ca"], edit reports) fails NoUsableTranslation(failure)
    and "{failure}"
      == "no usable translation in [eu, ca]; ca: <terms>…</terms> is required, but is missing"
  expect reports.size == 1
  expect choose([], edit reports) fails NoUsableTranslation { languages: [], rejections: [] }
}

test "the failure's message has every reason, in order" {
  var reports = List<Text>()
  expect choose(["gl", "eu", "ca"], edit reports) fails NoUsableTranslation(failure)
    and "{failure}"
      == "no usable translation in [gl, eu, ca]"
        + "; gl, line 1, column 29: this sentence has no part named 'ad'"
        + "; ca: <terms>…</terms> is required, but is missing"
}

test "each language is looked up as it's listed, until one is usable" {
  terms = declaration()
  var asked = List<Text>()
  _ = terms.choose(
    ["eu", "ca", "ca", "es", "en"],
    language => {
      asked.push(language)
      catalog.get(language)
    },
    _ => {},
  )

  expect asked == ["eu", "ca", "ca", "es"]
}

test "a strict caller can fail at the first rejection" {
  terms = declaration()
  expect terms.choose(
    ["ca", "en"],
    language => catalog.get(language),
    rejection => fail rejection,
  ) fails Rejection { language: "ca", .. }
}

data CatalogDown {}

test "a lookup that fails isn't taken for a missing translation" {
  terms = declaration()
  expect terms.choose(
    ["es", "en"],
    language => {
      if language == "es" { fail CatalogDown {} }
      catalog.get(language)
    },
    _ => {},
  ) fails CatalogDown {}
}

// Each entry stands for a language. There's one for every kind of problem that needs no plural
// rule.
table Entry          | source: Str?               | is_usable: Bool {
  absent             | none                       | false
  good               | "<terms>good</terms>"      | true
  fine               | "<terms>fine</terms>"      | true
  malformed_tag      | "<terms"                   | false
  malformed_value    | `{`                        | false
  malformed_plural   | `{n, select,`              | false
  malformed_form     | `{n, plural, a`            | false
  fullwidth_sign     | `{n, plural, other {＃}}`  | false
  unclosed_plural    | `{n, plural,`              | false
  form_given_twice   | `{n, plural, =0 {} =0 {}}` | false
  no_plural_rule     | `{n, plural, other {}}`    | false
  undeclared         | "<ad/>"                    | false
  wrong_form         | "<terms/>"                 | false
  never_closed       | "<terms><b>a</terms>"      | false
  open_at_end        | "<terms>a"                 | false
  never_opened       | "a</terms>"                | false
  blank              | ""                         | false
  empty              | "a<terms></terms>"         | false
  wordless           | "<terms>.</terms>"         | false
  missing            | "a"                        | false
  repeated           | "<terms>a</terms><i/><i/>" | false
  not_allowed_inside | "<terms><i/></terms>"      | false
}

fn expect_every_rejection_reported(entries: [Entry]) {
  prompt = Declaration<Element>([
    wrapper("terms", :link("/terms"), needs_words: true),
    wrapper("b", :bold, occurs: :any_number),
    object("i", :icon, occurs: :at_most_once),
    count("n"),
  ])

  winner = entries.find_where(entry => entry.is_usable)
  var expected = List<Rejection>()
  for entry in entries[..winner else entries.size] {
    source = entry.source else continue
    _ = prompt.check(entry.name, source) catch rejection {
      expected.push(rejection)
      continue
    }

    panic("{entry.name} should have been rejected")
  }

  languages = entries.map(entry => "{entry.name}")
  var reports = List<Rejection>()
  sentence = prompt.choose(
    languages,
    language => (try Entry.from_name(language)).source,
    rejection => reports.push(rejection),
  ) catch failure {
    expect winner is none
    expect reports == expected
    expect failure == NoUsableTranslation { languages, rejections: expected }
    return
  }

  expect reports == expected
  expect winner is some(at) and sentence.language == languages[at]
  expect tree(sentence, counts: [Count { name: "n", number: 0 }])
    == [:element(:link("/terms"), [:text(sentence.language)])]
}

test "every kind of problem is reported, whether or not a later language is usable" {
  expect_every_rejection_reported([each(Entry.all), each(Entry.all)])
}

test "any list of languages has its rejections reported in order" (entries: List<Entry>) {
  expect_every_rejection_reported(entries)
}
