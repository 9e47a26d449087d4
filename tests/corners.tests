// Corners where two rules meet, whose answers a rearrangement of the code could easily change.

import sentences { Count, Declaration, Part, count, object, value, wrapper }
import ./helpers { Element, shown, tree, verdict }

const parts: List<Part<Element>> = [
  count("n"),
  wrapper("b", :bold, occurs: :any_number),
  object("icon", :icon, occurs: :any_number),
  value("name", occurs: :any_number),
]

fn n(number: Int) -> Count { Count { name: "n", number } }

test "single spacing can leave a space before a full stop or a comma" {
  declaration = Declaration(parts, single_spaced: true)
  files = "See <b>\{n, plural, one \{\n# file\n} other \{\n# files\n}}</b>."
  expect shown(declaration.check("en", files), 2) == "See [2 files ]."
  expect tree(declaration.check("en", `Dear {name}, see`), [("name", "")], [n(2)])
    == [:text("Dear , see")]
}

fn mistake_in(values: [(Str, Str)], counts: [Count]) -> Text? {
  sentence = Declaration(parts).check("en", "a")
  _ = tree(sentence, values, counts) catch mistake { return "{mistake}" }
  none
}

test "a missing value is reported before any mistake in the counts" {
  expect mistake_in([], []) == "no value was given for 'name'"
  expect mistake_in([], [n(-1)]) == "no value was given for 'name'"
  expect mistake_in([], [n(1), n(1)]) == "no value was given for 'name'"
}

test "a repeated count is reported before a negative one" {
  expect mistake_in([("name", "Ann")], [n(-1), n(1)]) == "two values were given for 'n'"
}

test "a name that wasn't declared still can't be given twice" {
  expect mistake_in([("zz", "a"), ("zz", "b")], [n(5)]) == "two values were given for 'zz'"
  expect mistake_in([("name", "Ann"), ("zz", "a")], [n(5), Count { name: "zz", number: 1 }])
    == "two values were given for 'zz'"
}

test "a declaration's first bad name is reported, and before a mistake in may_hold" {
  holder = wrapper("w", Element.bold, may_hold: ["zz"])
  expect Declaration<Element>([holder, value("w"), value("a-b")]) fails mistake
    and "{mistake}" == "'w' is declared twice"
  expect Declaration<Element>([holder, value("a-b"), value("w")]) fails mistake
    and "{mistake}" == "'a-b' isn't a name made of letters, digits and underscores"
}

test "an unclosed plural is reported after a tag that's cut short, and before an unclosed wrapper" {
  expect verdict(`{n, plural, one {a} other {<b`, parts)
    == `en, line 1, column 28: expected <name>, </name> or <name/>, or \< for the sign itself`
  expect verdict(`{n, plural, one {a} other {<b>`, parts)
    == "en, line 1, column 1: the plural of 'n' is never closed"
}

test "a fullwidth ＃ and a blank form are each reported, and the reader gets the next language" {
  catalog: Map<Text, Text> = Map.of_pairs([
    ("ja", `{n, plural, other {＃件}}`),
    ("de", `{n, plural, one {} other {a}}`),
    ("en", `{n} files`),
  ])

  var reports = List<Text>()
  sentence = Declaration(parts).choose(
    ["ja", "de", "en"],
    language => catalog.get(language),
    rejection => reports.push("{rejection}"),
  )

  expect reports == [
    `ja, line 1, column 20: expected # for the count, or \＃ for the sign itself`,
    "de: the translation is blank in some of its forms",
  ]

  expect shown(sentence, 5) == "5 files"
}

test "a carriage return and a line feed are one line break, and an emoji is one column" {
  expect verdict("a\r\n🙂 \{zz}", parts)
    == "en, line 2, column 3: this sentence has no part named 'zz'"
}
