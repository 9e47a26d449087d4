// What a translator or a programmer is told, word for word.

import sentences { DeclarationError, Part, ValueError, object, value, wrapper }
import ./helpers { Element, problem_with, verdict }

const parts: List<Part<Element>> = [
  wrapper("terms", :link("/terms"), may_hold: ["b"]),
  wrapper("b", :bold, occurs: :any_number),
  object("icon", :icon),
  value("name"),
]

test "a mistake in syntax says what to write, and where" {
  expect verdict("é\nçà <terms", parts, "fr")
    == `fr, line 2, column 4: expected <name>, </name> or <name/>, or \< for the sign itself`
  expect verdict("é\nçà " + each(`{name`, `}`), parts, "fr")
    == `fr, line 2, column 4: expected {name}, or \{ or \} for the brace itself`
}

test "a wrong name or shape is reported at its tag" {
  expect verdict("é <ad/>", parts, "fr")
    == "fr, line 1, column 3: this sentence has no part named 'ad'"
  expect verdict("é <terms/>", parts, "fr")
    == "fr, line 1, column 3: 'terms' has to be written as <terms>…</terms>"
  expect verdict("é <icon>", parts, "fr")
    == "fr, line 1, column 3: 'icon' has to be written as <icon/>"
  expect verdict("é </name>", parts, "fr")
    == `fr, line 1, column 3: 'name' has to be written as {name}`
}

test "bad pairing is reported at the closing tag that shows it, if there is one" {
  expect verdict("é </b>", parts, "fr") == "fr, line 1, column 3: </b> has no open <b> to close"
  expect verdict("<terms>é</b>", parts, "fr")
    == "fr, line 1, column 9: </b> has no open <b> to close"
  expect verdict("<terms><b>é</terms>", parts, "fr") == "fr, line 1, column 12: expected </b>"
  expect verdict("<terms>a <b>c</terms>", parts, "fr") == "fr, line 1, column 14: expected </b>"
}

test "of the wrappers still open at the end, the innermost is reported at its opening tag" {
  expect verdict("<terms><b>é", parts, "fr") == "fr, line 1, column 8: <b> is never closed"
  expect verdict("<terms>a\n<b>c", parts, "fr") == "fr, line 2, column 1: <b> is never closed"
  expect verdict("Lisez <terms>nos conditions<terms>.", parts, "fr")
    == "fr, line 1, column 28: <terms> is never closed"
}

test "a use that was closed isn't blamed for one that wasn't" {
  expect verdict("<b>a</b> <terms>t</terms> <b>c", parts, "fr")
    == "fr, line 1, column 27: <b> is never closed"
  expect verdict("é <terms>a <b>c</b>", parts, "fr")
    == "fr, line 1, column 3: <terms> is never closed"
  expect verdict("é <b>a <b>c</b>", parts, "fr") == "fr, line 1, column 3: <b> is never closed"
}

test "a closing tag too many isn't blamed on an opening tag that's there" {
  expect verdict("<b>é</b></b>", parts, "fr")
    == "fr, line 1, column 9: </b> has no open <b> to close"
}

test "an empty link is reported at its closing tag, and a blank translation as a whole" {
  expect verdict("é <terms> </terms>", parts, "fr")
    == "fr, line 1, column 11: <terms> is required, but has nothing visible inside it"
  expect verdict(" ", parts, "fr") == "fr: the translation is blank"
}

test "a missing part is shown as it has to be written" {
  expect verdict(`<icon/>{name}`, parts, "fr") == "fr: <terms>…</terms> is required, but is missing"
  expect verdict(`<terms>{name}</terms>`, parts, "fr") == "fr: <icon/> is required, but is missing"
  expect verdict("<terms>é</terms><icon/>", parts, "fr") == `fr: {name} is required, but is missing`
}

test "a repeat is reported at the second use" {
  expect verdict("<icon/>\né <icon/><icon/>", parts, "fr")
    == "fr, line 2, column 3: 'icon' may only be used once"
  expect verdict("<terms>é</terms><terms>é</terms>", parts, "fr")
    == "fr, line 1, column 17: 'terms' may only be used once"
}

test "bad nesting is reported at the inner part" {
  expect verdict(`<terms>é <icon/></terms>{name}`, parts, "fr")
    == "fr, line 1, column 10: 'icon' can't go inside <terms>"
  expect verdict(`<b><terms>é</terms></b><icon/>{name}`, parts, "fr")
    == "fr, line 1, column 4: 'terms' can't go inside <b>"
}

// Each mistake is added after the ones that it has to win over, so reading order can't decide.
test "problems are looked for in the order syntax, names, pairing, content, repeats and nesting" {
  var source = `<b><icon/></b><terms>{name}</terms>`
  expect problem_with(source, parts) == :not_allowed_inside("icon", "b")
  source += "<icon/>"
  expect problem_with(source, parts) == :repeated("icon")
  source += "<terms></terms>"
  expect problem_with(source, parts) == :empty("terms")
  source += "</b>"
  expect problem_with(source, parts) == :never_opened("b")
  source += "<ad/>"
  expect problem_with(source, parts) == :undeclared("ad")
  source += "<b"
  expect problem_with(source, parts) == :malformed_tag
}

test "a missing part comes after content and repeats, and before nesting" {
  expect problem_with("<terms></terms>", parts) == :blank
  expect problem_with("a<terms></terms>", parts) == :empty("terms")
  expect problem_with("<icon/><icon/>", parts) == :repeated("icon")
  expect problem_with("<b><icon/></b>", parts) == :missing("terms", :wrapper)
}

test "a programmer's mistake names the part" {
  expect DeclarationError.invalid_name("a-b").text()
    == "'a-b' isn't a name made of letters, digits and underscores"
  expect DeclarationError.declared_twice("a").text() == "'a' is declared twice"
  expect DeclarationError.holds_undeclared("a").text()
    == "a wrapper may hold 'a', which isn't declared"
  expect ValueError.not_given("a").text() == "no value was given for 'a'"
  expect ValueError.given_twice("a").text() == "two values were given for 'a'"
  expect ValueError.negative("a").text() == "a negative number was given for 'a'"
}
