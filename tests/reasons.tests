// What a translator or a programmer is told, word for word.

import sentences { Declaration, DeclarationError, Part, ValueError, object, value, wrapper }
import ./helpers { Element, problem_with }

const parts: List<Part<Element>> = [
  wrapper("terms", :link("/terms"), may_hold: ["b"]),
  wrapper("b", :bold, occurs: :any_number),
  object("icon", :icon),
  value("name"),
]

fn reason_for(source: Str) -> Text {
  declaration = Declaration(parts)
  _ = declaration.check("fr", source) catch rejection { return "{rejection}" }
  "accepted"
}

test "a mistake in syntax says what to write, and where" {
  expect reason_for("é\nçà <terms")
    == `fr, line 2, column 4: expected <name>, </name> or <name/>, or \< for the sign itself`
  expect reason_for("é\nçà " + each(`{name`, `}`))
    == `fr, line 2, column 4: expected {name}, or \{ or \} for the brace itself`
}

test "a wrong name or shape is reported at its tag" {
  expect reason_for("é <ad/>") == "fr, line 1, column 3: this sentence has no part named 'ad'"
  expect reason_for("é <terms/>")
    == "fr, line 1, column 3: 'terms' has to be written as <terms>…</terms>"
  expect reason_for("é <icon>") == "fr, line 1, column 3: 'icon' has to be written as <icon/>"
  expect reason_for("é </name>") == `fr, line 1, column 3: 'name' has to be written as {name}`
}

test "bad pairing is reported at the closing tag that shows it, if there is one" {
  expect reason_for("é </b>") == "fr, line 1, column 3: </b> has no open <b> to close"
  expect reason_for("<terms>é</b>") == "fr, line 1, column 9: </b> has no open <b> to close"
  expect reason_for("<terms><b>é</terms>") == "fr, line 1, column 12: expected </b>"
  expect reason_for("<terms>a <b>c</terms>") == "fr, line 1, column 14: expected </b>"
}

test "of the wrappers still open at the end, the innermost is reported at its opening tag" {
  expect reason_for("<terms><b>é") == "fr, line 1, column 8: <b> is never closed"
  expect reason_for("<terms>a\n<b>c") == "fr, line 2, column 1: <b> is never closed"
  expect reason_for("Lisez <terms>nos conditions<terms>.")
    == "fr, line 1, column 28: <terms> is never closed"
}

test "a use that was closed isn't blamed for one that wasn't" {
  expect reason_for("<b>a</b> <terms>t</terms> <b>c")
    == "fr, line 1, column 27: <b> is never closed"
  expect reason_for("é <terms>a <b>c</b>") == "fr, line 1, column 3: <terms> is never closed"
  expect reason_for("é <b>a <b>c</b>") == "fr, line 1, column 3: <b> is never closed"
}

test "a closing tag too many isn't blamed on an opening tag that's there" {
  expect reason_for("<b>é</b></b>") == "fr, line 1, column 9: </b> has no open <b> to close"
}

test "an empty link is reported at its closing tag, and a blank translation as a whole" {
  expect reason_for("é <terms> </terms>")
    == "fr, line 1, column 11: <terms> is required, but has nothing visible inside it"
  expect reason_for(" ") == "fr: the translation is blank"
}

test "a missing part is shown as it has to be written" {
  expect reason_for(`<icon/>{name}`) == "fr: <terms>…</terms> is required, but is missing"
  expect reason_for(`<terms>{name}</terms>`) == "fr: <icon/> is required, but is missing"
  expect reason_for("<terms>é</terms><icon/>") == `fr: {name} is required, but is missing`
}

test "a repeat is reported at the second use" {
  expect reason_for("<icon/>\né <icon/><icon/>")
    == "fr, line 2, column 3: 'icon' may only be used once"
  expect reason_for("<terms>é</terms><terms>é</terms>")
    == "fr, line 1, column 17: 'terms' may only be used once"
}

test "bad nesting is reported at the inner part" {
  expect reason_for(`<terms>é <icon/></terms>{name}`)
    == "fr, line 1, column 10: 'icon' can't go inside <terms>"
  expect reason_for(`<b><terms>é</terms></b><icon/>{name}`)
    == "fr, line 1, column 4: 'terms' can't go inside <b>"
}

// Each mistake is added after the ones that it has to win over, so reading order can't decide.
test "problems are looked for in the order syntax, names, pairing, content, repeats and nesting" {
  var source = `<b><icon/></b><terms>{name}</terms>`
  expect problem_with(source, parts) == :not_allowed_inside("icon", "b")
  source += "<icon/>"
  expect problem_with(source, parts) == :repeated("icon")
  source += "<terms></terms>"
  expect problem_with(source, parts) == :empty("terms")
  source += "</b>"
  expect problem_with(source, parts) == :never_opened("b")
  source += "<ad/>"
  expect problem_with(source, parts) == :undeclared("ad")
  source += "<b"
  expect problem_with(source, parts) == :malformed_tag
}

test "a missing part comes after content and repeats, and before nesting" {
  expect problem_with("<terms></terms>", parts) == :blank
  expect problem_with("a<terms></terms>", parts) == :empty("terms")
  expect problem_with("<icon/><icon/>", parts) == :repeated("icon")
  expect problem_with("<b><icon/></b>", parts) == :missing("terms", :wrapper)
}

test "a programmer's mistake names the part" {
  expect DeclarationError.invalid_name("a-b").text()
    == "'a-b' isn't a name made of letters, digits and underscores"
  expect DeclarationError.declared_twice("a").text() == "'a' is declared twice"
  expect DeclarationError.holds_undeclared("a").text()
    == "a wrapper may hold 'a', which isn't declared"
  expect ValueError.not_given("a").text() == "no value was given for 'a'"
  expect ValueError.given_twice("a").text() == "two values were given for 'a'"
  expect ValueError.negative("a").text() == "a negative number was given for 'a'"
}
