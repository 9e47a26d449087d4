import sentences { Declaration, Part, object, value, wrapper }
import unicode
import ./helpers { Element, every_char, problem_with, tree }

const parts: List<Part<Element>> = [
  wrapper("terms", :link("/terms")),
  wrapper("b", :bold),
  object("icon", :icon),
  value("name"),
]

test "a name that no translation could write is refused" {
  name = each("", "two words", "my-link", "<b>", "\u{3164}", "a\u{fe0f}")
  expect Declaration([object(name, Element.icon)]) fails refusal and refusal == :invalid_name(name)
}

test "a name can't be declared twice, even as another kind" {
  expect Declaration<Element>([wrapper("a", :bold), value("a")]) fails :declared_twice("a")
}

test "declared parts are accepted in any order" {
  expect problem_with(`{name} <terms>a</terms> <b>b</b> <icon/>`, parts) is none
  expect problem_with(`<icon/> <b>b</b> <terms>a</terms> {name}`, parts) is none
}

test "a part that wasn't declared is rejected, in any shape" {
  source = each("<script>a</script>", "</script>", "<script/>", `{script}`)
  expect problem_with(source, parts) == :undeclared("script")
}

test "a tag whose name was translated is rejected by that name" {
  expect problem_with("<शर्तें>a</शर्तें>", parts) == :undeclared("शर्तें")
}

test "a numbered tag whose digit was translated is rejected by that digit" {
  expect problem_with("a <३/>", [object("3", :icon, occurs: :at_most_once)]) == :undeclared("३")
}

fn is_read_as_name(name: Str) -> Bool {
  _ = Declaration([object(name, Element.icon)]).check("en", "<{name}/>") catch _ { return false }
  problem_with("<{name}/>", []) == :undeclared(name)
}

test "a word or a number in any script can be declared, and is rejected by name if it wasn't" {
  drawn = every_char().filter(c => not unicode.is_default_ignorable(c))
  words = drawn.filter_map(c => match unicode.category(c).label {
    "Lu" | "Ll" | "Lt" | "Lm" | "Lo" | "Nd" => some("{c}")
    "Mn" | "Mc" => some("a{c}")
    else => none
  })

  expect words.filter(word => not is_read_as_name(word)) == []
}

test "the underscore is the only sign that can be in a name" {
  signs = every_char().filter(unicode.is_punctuation_or_symbol)
  expect signs.filter(sign => is_read_as_name("a{sign}b")) == ['_']
}

test "a direction mark inside a tag doesn't turn it into text" {
  declaration = Declaration([object("icon", Element.icon, occurs: :at_most_once)])
  expect tree(declaration.check("he", "a<\u{200e}icon/>")) == [:text("a"), :element(:icon, [])]
}

test "capitals make a different name" {
  expect problem_with("<Terms>a</Terms>", parts) == :undeclared("Terms")
}

test "a translation can't give a part an attribute" {
  expect problem_with(`<terms href="/elsewhere">a</terms>`, parts) == :malformed_tag
}

test "a part has to be written as what it was declared to be" {
  expect problem_with(each("<terms/>", `{terms}`), parts) == :wrong_form("terms", :wrapper)
  expect problem_with(each("<icon>a</icon>", `{icon}`), parts) == :wrong_form("icon", :object)
  expect problem_with(each("<name>a</name>", "<name/>"), parts) == :wrong_form("name", :value)
}

test "tags have to pair up without overlapping" {
  expect problem_with("<terms>a", parts) == :open_at_end("terms")
  expect problem_with("a</terms>", parts) == :never_opened("terms")
  expect problem_with("<b>a</terms></b>", parts) == :never_opened("terms")
  expect problem_with("<terms>a<b>b</terms>c</b>", parts) == :never_closed("b")
}

test "a rejection gives the language, and the place in lines and characters" {
  declaration = Declaration(parts)
  expect declaration.check("fr", "Lisez\nçà <name/>") fails rejection
    and "{rejection}" == `fr, line 2, column 4: 'name' has to be written as {name}`
}
