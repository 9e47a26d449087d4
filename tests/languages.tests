// The forms that each language needs and picks.

import sentences { Category, Declaration, Part, PluralRule, count }
import ./helpers { Element, shown, verdict }
import ./plural_helpers { checked, inbox_parts }

const files = `<inbox>{n, plural, one {# file} other {# files}}</inbox>`

test "a plural that lacks a form falls back, and the fallback's own language picks the form" {
  catalog: Map<Text, Text> = Map.of_pairs([
    ("ru", `<inbox>{n, plural, one {# файл} other {# файлов}}</inbox>`),
    ("en", files),
  ])

  var reports = List<Text>()
  sentence = Declaration(inbox_parts()).choose(
    ["ru", "en"],
    language => catalog.get(language),
    rejection => reports.push("{rejection}"),
  )

  expect reports == ["ru, line 1, column 8: the plural of 'n' needs the form 'few'"]
  expect shown(sentence, 21) == "[21 files]"
}

test "a language goes by its name up to any hyphen" {
  expect shown(checked(files, "fr-CA"), 0) == "[0 file]"
  expect shown(checked(files, each("ja", "zh-Hant-TW")), 1) == "[1 files]"
  unknown = each("fry", "fr_CA", "FR", "")
  expect verdict(files, inbox_parts(), unknown)
    == "{unknown}, line 1, column 8: no plural rule is known for '{unknown}'"
}

const only_a_count: List<Part<Element>> = [count("n")]

test "French shows its form for millions" {
  source = `{n, plural, one {# fichier} many {# de fichiers} other {# fichiers}}`
  sentence = Declaration(only_a_count).check("fr", source)
  expect [0, 1000, 1_000_000, 1_500_000, 2_000_000].map(n => shown(sentence, n)) == [
    "0 fichier",
    "1000 fichiers",
    "1000000 de fichiers",
    "1500000 fichiers",
    "2000000 de fichiers",
  ]
}

test "the form for millions is optional" {
  source = `{n, plural, one {# fichier} other {# fichiers}}`
  sentence = Declaration(only_a_count).check(each("fr", "es", "it"), source)
  expect shown(sentence, 1_000_000) == "1000000 fichiers"
}

test "Spanish and Italian have a form for millions too, and an = form wins over it" {
  declaration = Declaration(only_a_count)
  source = `{n, plural, =2000000 {E} one {A} many {M} other {O}}`
  expect ["es-MX", "it", "en", "de"].map(
    language => shown(declaration.check(language, source), 1_000_000)
  ) == ["M", "M", "O", "O"]
  expect [0, 2_000_000].map(n => shown(declaration.check("es", source), n)) == ["O", "E"]
}

// A plural in which each form shows its own label.
fn plural_with(forms: [Category]) -> Text {
  written = forms.map(form => "{form.name} \{{form.name}}").join(" ")
  "<inbox>\{n, plural, {written}}</inbox>"
}

const built_in: List<Text> = [
  "ja", "ko", "zh", "de", "en", "es", "it", "nl", "fr", "ru", "uk", "pl", "ar",
]

// The owner's rules, going by how a number is written, where the package does arithmetic.
fn model_form(language: Str, number: Int) -> Category {
  ending = number.zero_pad(2).last_bytes(2)
  last = ending[1..]
  is_few = last is "2" | "3" | "4" and ending is not "12" | "13" | "14"
  match language {
    "de" | "en" | "es" | "it" | "nl" | "fr" | "pl" | "ar" if number == 1 => :one
    "fr" if number == 0 => :one
    "fr" | "es" | "it" if "{number}".ends_with("000000") => :many
    "ru" | "uk" if last == "1" and ending != "11" => :one
    "ru" | "uk" | "pl" => if is_few { :few } else { :many }
    "ar" if number == 0 => :zero
    "ar" if number == 2 => :two
    "ar" if ending >= "11" => :many
    "ar" if ending >= "03" => :few
    else => :other
  }
}

test "each built-in language picks the form that the model does" {
  language = each(built_in)
  sentence = checked(plural_with(Category.all), language)
  for small in 0..=1200 {
    round = List.filled_by(16, zeros => small * 10.pow(zeros))
    for number in round + [1_000_000 + small, Int.max_value() - small] {
      expect shown(sentence, number) == "[{model_form(language, number).name}]"
    }
  }
}

test "a plural needs other and each form for a small number, and the first missing is named" {
  language = each(built_in)
  needed = List.filled_by(200, number => model_form(language, number)) + [Category.other]
  for subset in 0..64 {
    forms = Category.all.filter(form => ((subset >> Int(form)) & 1) == 1)
    missing = Category.all.first_where(form => needed.has(form) and not forms.has(form))
    expect verdict(plural_with(forms), inbox_parts(), language) == match missing {
      some(form) => "{language}, line 1, column 8: the plural of 'n' needs the form '{form.name}'"
      none => "accepted"
    }
  }
}

test "a plural can't borrow another's forms, and the first to start is reported" {
  expect verdict(`{n, plural, one {{k, plural, other {a}}}}`, inbox_parts())
    == "en, line 1, column 1: the plural of 'n' needs the form 'other'"
  expect verdict(`{n, plural, few {{k, plural, other {a}}} one {} other {}}`, inbox_parts())
    == "en, line 1, column 18: the plural of 'k' needs the form 'one'"
}

fn form_for_just(number: Int, special: Int, form: Category) -> Category {
  if number == special { form } else { :other }
}

fn one_for(special: Int) -> PluralRule {
  PluralRule { forms: [:one], pick: form_for_just(_, special, :one) }
}

fn with_rules(
  rules: List<(Text, PluralRule)>,
  parts: List<Part<Element>> = inbox_parts(),
) -> Declaration<Element> {
  Declaration(parts, plural_rules: Map.of_pairs(rules))
}

test "a rule of my own serves a language that has none, and its regions" {
  sentence = with_rules([("tr", one_for(1))]).check(each("tr", "tr-CY"), files)
  expect [0, 1, 2].map(n => shown(sentence, n)) == ["[0 files]", "[1 file]", "[2 files]"]
}

test "my rule wins over a built-in one, and my rule for a region wins over both" {
  declaration = with_rules([("ru", one_for(7)), ("ru-KZ", one_for(8))])
  expect shown(declaration.check(each("ru", "ru-BY"), files), 7) == "[7 file]"
  expect shown(declaration.check("ru-KZ", files), 8) == "[8 file]"
  expect shown(declaration.check("en", files), 1) == "[1 file]"
}

fn for_one_and_two(language: Str) -> Text {
  rules: List<(Text, PluralRule)> = [
    ("zh-Hant", one_for(1)),
    ("zh", PluralRule { forms: [:zero, :two], pick: form_for_just(_, 2, :two) }),
  ]

  source = `{n, plural, zero {Z} one {A} two {T} other {O}}`
  sentence = with_rules(rules, only_a_count).check(language, source)
  shown(sentence, 1) + shown(sentence, 2)
}

test "my rule for a script serves its regions, and no other script" {
  expect for_one_and_two(each("zh-Hant-TW", "zh-Hant-TW-x-formal")) == "AO"
  expect for_one_and_two(each("zh-Hans-CN", "zh-Hantx")) == "OT"
}

test "my rule for a script serves a language that has no built-in rule" {
  expect shown(with_rules([("sr-Latn", one_for(1))]).check("sr-Latn-RS", files), 1) == "[1 file]"
}

test "my rule is found in good time for a very long name" {
  expect for_one_and_two("zh-Hant" + "-x".repeat(200_000)) == "AO"
}

test "my rule is found in good time among very many, or beside one with a very long name" {
  long = "zh" + "-x".repeat(200_000)
  rules = List.filled_by(100_000, number => ("zh-{number}", one_for(number)))
  declaration = with_rules(rules + [("{long}-y", one_for(1)), ("zh-x", one_for(2))])
  expect shown(declaration.check("{long}-z", files), 2) == "[2 file]"
  for number in 0..20_000 {
    expect shown(declaration.check("zh-{number}-x", files), number) == "[{number} file]"
  }
}

test "my rule's forms are needed, in the usual order" {
  declaration = with_rules([("en", PluralRule { ..one_for(1), forms: [:many, :two, :one] })])
  expect declaration.check("en", files) fails rejection
    and rejection.problem == :needs_form("n", :two)
}

test "if my rule picks a form that a plural doesn't have, other is shown" {
  declaration = with_rules([("en", PluralRule { forms: [], pick: form_for_just(_, 2, :two) })])
  expect shown(declaration.check("en", files), 2) == "[2 files]"
  expect shown(declaration.check("en", plural_with(Category.all)), 2) == "[two]"
}
