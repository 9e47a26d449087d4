// Wrappers that need words of their own.

import sentences { Declaration, Occurs, Part, object, value, wrapper }
import unicode
import ./helpers { Element, accepts_char, every_char, problem_with, tree, verdict }

fn parts(occurs: Occurs = :once) -> List<Part<Element>> {
  [
    wrapper("terms", :link("/terms"), occurs, may_hold: ["b", "icon"], needs_words: true),
    wrapper("b", :bold, occurs: :any_number),
    object("icon", :icon, occurs: :at_most_once),
    value("name", occurs: :any_number),
  ]
}

const only_a_value = `<terms>{name}</terms>, lisez nos conditions.`
const only_an_object = "Read our terms<terms><icon/></terms>."
const only_a_sign = "Lisez nos conditions<terms>.</terms>"

test "a link around only a value is reported, and the reader gets the next language" {
  catalog: Map<Text, Text> =
    Map.of_pairs([("fr", only_a_value), ("en", `{name}, read <terms>our terms</terms>.`)])

  var reports = List<Text>()
  sentence = Declaration(parts()).choose(
    ["fr", "en"],
    language => catalog.get(language),
    rejection => reports.push("{rejection}"),
  )

  expect reports == ["fr, line 1, column 14: <terms> needs words of its own inside it"]
  expect sentence.language == "en"
  expect tree(sentence, [("name", "")])
    == [:text(", read "), :element(:link("/terms"), [:text("our terms")]), :text(".")]
}

test "an object or a sign isn't words" {
  expect verdict(each(only_an_object, only_a_sign), parts(), "fr")
    == "fr, line 1, column 29: <terms> needs words of its own inside it"
}

test "the names in tags, escapes, symbols and letters that draw nothing aren't words" {
  content = each("<b>.</b>", `<b>{name}</b>`, `\<\\`, "_", "→ 🙂", ".\u{3164}", ".\u{301}")
  expect problem_with("a<terms>{content}</terms>a", parts(each(Occurs.all))) == :wordless("terms")
}

test "words count wherever they are in the wrapper" {
  content = each("<b>規約</b><icon/>", `{name} 2`, "<b></b>a", "a<b></b>", "<b>.</b><b>a</b>")
  expect verdict("<terms>{content}</terms>", parts(each(Occurs.all)), "fr") == "accepted"
}

test "by default a wrapper doesn't need words" {
  var lenient = parts()
  lenient[0] = wrapper("terms", :link("/terms"), may_hold: ["b", "icon"])
  expect problem_with(each(only_a_value, only_an_object, only_a_sign), lenient) is none
}

test "a required wrapper that's empty is reported as empty" {
  expect verdict("<terms></terms> x", parts(), "fr")
    == "fr, line 1, column 8: <terms> is required, but has nothing visible inside it"
}

test "an optional wrapper that needs words can be left out, but not left empty" {
  expect verdict("<terms></terms> x", parts(:at_most_once), "fr")
    == "fr, line 1, column 8: <terms> needs words of its own inside it"
  expect verdict("x", parts(:at_most_once), "fr") == "accepted"
}

test "each use needs words, and can't borrow those of another" {
  expect verdict("<terms>a</terms><terms>.</terms>", parts(:any_number), "fr")
    == "fr, line 1, column 25: <terms> needs words of its own inside it"
  expect verdict("<terms>a<terms>.</terms>a</terms>", parts(:any_number), "fr")
    == "fr, line 1, column 17: <terms> needs words of its own inside it"
}

test "of empty and wordless wrappers, the first to close is reported" {
  both = parts() + [wrapper("help", Element.link("/help"))]
  expect problem_with("<terms>.</terms><help></help>", both) == :wordless("terms")
  expect problem_with("<help></help><terms>.</terms>", both) == :empty("help")
  expect problem_with("<terms>.<help></help></terms>", both) == :empty("help")
}

test "missing words come after pairing and a blank translation, and before repeats and nesting" {
  expect problem_with("<terms>.</terms><b>", parts()) == :open_at_end("b")
  expect problem_with("<terms> </terms>", parts(each(Occurs.all))) == :blank
  expect problem_with("<b><icon/><icon/></b><terms>.</terms>", parts()) == :wordless("terms")
}

// The Hangul fillers and the blank hieroglyphs.
const blank_letters: List<Char> = [
  '\u{115f}', '\u{1160}', '\u{3164}', '\u{ffa0}', '\u{13441}', '\u{13442}',
]

fn can_be_read(c: Char) -> Bool {
  unicode.category(c).label is "Lu" | "Ll" | "Lt" | "Lm" | "Lo" | "Nd" and not blank_letters.has(c)
}

test "a character counts as words just if it's a visible letter or digit" {
  declaration = Declaration(parts())
  misjudged =
    every_char().filter(c => accepts_char(declaration, "<terms>.◦</terms>", c) != can_be_read(c))
  expect misjudged == []
}
