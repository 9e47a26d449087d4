// The signs that stand for a count, and the backslash that makes a sign text.

import sentences { Declaration, Part, count, object, value }
import unicode
import ./helpers { Element, every_char, shown, verdict }

const parts: List<Part<Element>> = [
  object("icon", :icon, occurs: :any_number),
  value("name", occurs: :any_number),
  count("n"),
]

// An icon is shown as [].
fn for_five(source: Str, language: Str = "en") -> Text {
  shown(Declaration(parts).check(language, source), 5)
}

test "in a form, # is the count even inside a word" {
  expect for_five(`{n, plural, one {a} other {C# or C\#}}`) == "C5 or C#"
}

test "a fullwidth ＃ in a form is refused" {
  expect verdict(`{n, plural, other {＃件}}`, parts, "ja")
    == `ja, line 1, column 20: expected # for the count, or \＃ for the sign itself`
}

test "a fullwidth ＃ can be escaped in a form, and is ordinary text outside one" {
  expect for_five(`＃a \＃b {n, plural, other {\＃c #件}}`, "ja") == `＃a \＃b ＃c 5件`
}

// Puts a direction mark in place of each ◦.
fn marked(text: Str) -> Text { text.replace("◦", "\u{200e}") }

test "an invisible character doesn't break an escape, and stays before the sign" {
  expect for_five(marked(`{n, plural, one {a} other {Box \◦#1 \◦＃2}}`)) == marked("Box ◦#1 ◦＃2")
  expect for_five(marked(`\◦<icon/>`)) == marked("◦<icon/>")
  expect for_five(marked(`\◦◦{name\◦}`)) == marked(`◦◦{name◦}`)
}

test "a backslash that's escaped across an invisible character escapes nothing itself" {
  expect for_five(marked(`\◦\<icon/>`)) == marked(`◦\[]`)
}

test "a backslash that escapes nothing is kept, with the invisible characters after it" {
  expect for_five(marked(`a\◦x \◦# \◦`)) == marked(`a\◦x \◦# \◦`)
  expect for_five(marked(`\◦ <icon/>`)) == marked(`\◦ []`)
}

test "an escaped sign is shown as that sign, whatever invisible characters follow its backslash" {
  invisibles = every_char().filter(unicode.is_default_ignorable).map(c => "{c}")
  for invisible in invisibles + [invisibles.join("")] {
    signs = `<>{}\#＃`.char_list().map(sign => "{invisible}{sign}")
    expect for_five("\{n, plural, other \{\\{signs.join(`\`)}}}", "ja") == signs.join("")
    expect for_five("\\{signs[..5].join(`\`)}") == signs[..5].join("")
  }
}
