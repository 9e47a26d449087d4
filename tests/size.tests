// The proofs say that every call ends, but not how soon. These would run out of time if the work
// grew with the square of a translation's size.

import sentences { Declaration, Part, object, value, wrapper }
import ./helpers { Element }

const repeats = 200_000

// Counts each byte of text and each element in the output.
fn rendered_size(piece: Str) -> Int {
  declaration = Declaration<Element>([
    wrapper("b", :bold, occurs: :any_number),
    object("i", :icon, occurs: :any_number),
    value("v", occurs: :any_number),
  ])

  sentence = declaration.check("en", piece.repeat(repeats) + ".")
  sentence.render([("v", "a")], text => Int(text.size), (_, sizes) => sizes.sum() + 1).sum()
}

test "a very long translation is checked and rendered whole" {
  expect rendered_size(each("<", " ", `\\`, `{v}`, "<i/>", "<b></b>")) == repeats + 1
}

test "so is one that's full of tags that never finish" {
  expect rendered_size(each("< a", "< /", "<3 ")) == 3 * repeats + 1
}

test "so is one in which every link is a different one" {
  declaration = Declaration(List.filled_by(repeats, number => wrapper("{number}", Element.bold)))
  source = List.filled_by(repeats, number => "<{number}>a</{number}>").join("")
  expect declaration.check("en", source).render([], _ => 0, (_, _) => 1).sum() == repeats
}

table Shape | source: Str {
  wrappers  | "<#>a</#>"
  objects   | "<#/>"
  values    | `{#}`
}

test "so is one with very many different parts, in any mix of kinds, inside a wrapper" {
  shapes = [each(Shape.all), each(Shape.all)]
  names = List.filled_by(repeats, number => "{number}")
  var parts: List<Part<Element>> = [wrapper("b", :bold, may_hold: names)], source = ""
  for number, name in names {
    shape = shapes[number % 2]
    source.add(shape.source.replace("#", name))
    parts.push(match shape {
      :wrappers => wrapper(name, :bold)
      :objects => object(name, :icon)
      :values => value(name)
    })
  }

  sentence = Declaration(parts).check("en", "<b>{source}</b>")
  values = names.map(name => (name[..], "a"[..]))
  expect sentence.render(values, text => Int(text.size), (_, sizes) => max(sizes.sum(), 1))
    == [names.size]
}

test "so is one whose only word is deep inside wrappers that all need it" {
  declaration = Declaration([
    wrapper("b", Element.bold, occurs: :any_number, may_hold: ["b"], needs_words: true),
  ])

  sentence = declaration.check("en", "<b>.".repeat(repeats) + "a" + ".</b>".repeat(repeats))
  expect sentence.render([], _ => 0, (_, depths) => depths.sum() + 1) == [repeats]
}
