// The proofs say that every call ends, but not how soon. These would run out of time if the work
// grew with the square of a translation's size.

import sentences { Declaration, Part, count, object, value, wrapper }
import ./helpers { Element, shown, verdict }
import ./plural_helpers { checked, inbox_parts }

const repeats = 200_000

// Counts each byte of text and each element in the output.
fn rendered_size(piece: Str) -> Int {
  declaration = Declaration<Element>([
    wrapper("b", :bold, occurs: :any_number),
    object("i", :icon, occurs: :any_number),
    value("v", occurs: :any_number),
  ])

  sentence = declaration.check("en", piece.repeat(repeats) + ".")
  sentence.render([("v", "a")], text => Int(text.size), (_, sizes) => sizes.sum() + 1).sum()
}

test "a very long translation is checked and rendered whole" {
  expect rendered_size(each("<", " ", `\\`, `{v}`, "<i/>", "<b></b>")) == repeats + 1
}

test "a very long translation that's full of tags that never finish is rendered whole" {
  expect rendered_size(each("< a", "< /", "<3 ")) == 3 * repeats + 1
}

test "a translation with very many invisible characters after its backslashes is rendered whole" {
  marks = "\u{200e}".repeat(repeats)
  expect shown(checked("<inbox>a\\{marks}<\\{marks}b</inbox>"), 1) == "[a{marks}<\\{marks}b]"
  expect rendered_size("\\\u{200e}<") == 4 * repeats + 1
}

test "a translation with very many different links is rendered whole" {
  declaration = Declaration(List.filled_by(repeats, number => wrapper("{number}", Element.bold)))
  source = List.filled_by(repeats, number => "<{number}>a</{number}>").join("")
  expect declaration.check("en", source).render([], _ => 0, (_, _) => 1).sum() == repeats
}

table PartKind | source: Str {
  wrappers     | "<#>a</#>"
  objects      | "<#/>"
  values       | `{#}`
}

test "a wrapper that holds very many different parts, in any mix of kinds, is rendered whole" {
  kinds = [each(PartKind.all), each(PartKind.all)]
  names = List.filled_by(repeats, number => "{number}")
  var parts: List<Part<Element>> = [wrapper("b", :bold, may_hold: names)], source = ""
  for number, name in names {
    kind = kinds[number % 2]
    source.add(kind.source.replace("#", name))
    parts.push(match kind {
      :wrappers => wrapper(name, :bold)
      :objects => object(name, :icon)
      :values => value(name)
    })
  }

  sentence = Declaration(parts).check("en", "<b>{source}</b>")
  values = names.map(name => (name[..], "a"[..]))
  expect sentence.render(values, text => Int(text.size), (_, sizes) => max(sizes.sum(), 1))
    == [names.size]
}

test "a translation whose only word is deep inside wrappers that all need it is rendered whole" {
  declaration = Declaration([
    wrapper("b", Element.bold, occurs: :any_number, may_hold: ["b"], needs_words: true),
  ])

  sentence = declaration.check("en", "<b>.".repeat(repeats) + "a" + ".</b>".repeat(repeats))
  expect sentence.render([], _ => 0, (_, depths) => depths.sum() + 1) == [repeats]
}

test "very many plurals in a row are checked and rendered in good time" {
  plurals = each(10_000, 100_000)
  sentence = checked("<inbox>a</inbox>" + `{n, plural, one {x} other {y}}`.repeat(plurals))
  expect shown(sentence, 1) == "[a]" + "x".repeat(plurals)
  expect shown(sentence, 2) == "[a]" + "y".repeat(plurals)
}

test "very many plurals, each inside the one before, are checked and rendered in good time" {
  plurals = each(10_000, 100_000)
  sentence = checked(
    "<inbox>a</inbox>" + `{n, plural, one {x} other {y`.repeat(plurals) + "}}".repeat(plurals)
  )
  expect shown(sentence, 1) == "[a]x"
  expect shown(sentence, 2) == "[a]" + "y".repeat(plurals)
}

test "a plural with very many forms is checked and rendered in good time" {
  forms = List.filled_by(100_000, number => "={number} \{<inbox>{number}</inbox>}").join("")
  sentence = checked("\{n, plural, {forms} other \{<inbox>a</inbox>}}", "ja")
  expect shown(sentence, 54_321) == "[54321]"
}

test "very many different parts, deep inside plurals, are checked in good time" {
  size = 50_000
  parts = List.filled_by(size, number => object("{number}", Element.icon)) + [count("n")]
  objects = List.filled_by(size, number => "<{number}/>").join("")
  deep = `{n, plural, other {`.repeat(size) + objects + "}}".repeat(size)
  expect verdict("\{n, plural, =0 \{{deep}} other \{{deep}}}", parts, "ja") == "accepted"
  expect verdict("\{n, plural, =0 \{a} other \{{deep}}}", parts, "ja")
    == "ja, line 1, column 13: <0/> is required, but is missing from the form '=0'"
}

test "a very long name isn't copied for each #" {
  name = "n".repeat(repeats)
  expect verdict("\{{name}, plural, other \{{"#".repeat(repeats)}}}", inbox_parts())
    == "en, line 1, column 1: this sentence has no part named '{name}'"
}

// Returns all of the text in the output, and how many wrappers were built.
fn single_spaced(source: Str) -> (Text, Int) {
  parts = [wrapper("b", Element.bold, occurs: :any_number, may_hold: ["b"])]
  sentence = Declaration(parts, single_spaced: true).check("en", source)
  var all_text = ""
  wrappers = sentence.render(
    [],
    text => {
      all_text.add(text)
      0
    },
    (_, inner) => inner.sum() + 1,
  )

  (all_text, wrappers.sum())
}

test "very many runs of spacing, or a very long or deep one, are single-spaced in good time" {
  expect single_spaced("a \n".repeat(repeats) + "z") == ("a ".repeat(repeats) + "z", 0)
  expect single_spaced("a" + " <b> </b>".repeat(repeats) + "z") == ("a z", repeats)
  expect single_spaced("a" + "<b>".repeat(repeats) + " </b>".repeat(repeats) + "z")
    == ("a z", repeats)
}
