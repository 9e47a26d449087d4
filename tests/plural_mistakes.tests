// What a translator is told of a plural that's badly written.

import sentences { value }
import ./helpers { verdict }
import ./plural_helpers { inbox_parts }

test "what isn't supported says what to write instead" {
  expect verdict(`é {name, select, other {a}}`, inbox_parts())
    == "en, line 1, column 3: "
      + `expected {name} or {name, plural, one {…} other {…}}, or \{ for the brace itself`
  expect verdict("\{n, plural,\n  offset:1 other \{a}}", inbox_parts())
    == `en, line 2, column 3: expected the plural's last }, or a label and then {…}. `
      + "A label is zero, one, two, few, many, other, or = and a whole number"
}

test "a plural has to be closed" {
  expect verdict(`é {n, plural, one {a} other {b}`, inbox_parts())
    == "en, line 1, column 3: the plural of 'n' is never closed"
}

test "a translation that stops in a label, or before its brace, is reported at that label" {
  expect verdict(`{n, plural, one {a} ` + each("oth", "other", "other ", "=", "=1"), inbox_parts())
    .starts_with(`en, line 1, column 21: expected the plural's last }, or a label`)
}

test "a form that's given twice is a mistake of syntax" {
  source = `<inbox>{n, plural, one {a} one {b} other {c}}</inbox>`
  expect verdict(source.replace("inbox", each("inbox", "wrong")), inbox_parts())
    == "en, line 1, column 28: the form 'one' is given twice"
}

test "only a count can have a plural" {
  expect verdict(`<inbox>{name, plural, one {a} other {b}}</inbox>`, inbox_parts())
    == `en, line 1, column 8: 'name' has to be written as {name}`
  expect verdict(`{b, plural, one {#} other {#}}`, inbox_parts())
    == "en, line 1, column 1: 'b' has to be written as <b>…</b>"
  expect verdict(`{m, plural, one {#} other {#}}`, inbox_parts())
    == "en, line 1, column 1: this sentence has no part named 'm'"
}

test "in a language with no rule, only a translation with a plural is rejected" {
  expect verdict(`<inbox>{n, plural, one {# file} other {# files}}</inbox>`, inbox_parts(), "tr")
    == "tr, line 1, column 8: no plural rule is known for 'tr'"
  expect verdict(`<inbox>{n} dosya</inbox>`, inbox_parts(), "tr") == "accepted"
}

test "a wrapper can't cross a form's edge" {
  reason = "<inbox> has to open and close in the same form"
  expect verdict(`{n, plural, one {<inbox>a} other {<inbox>b}}</inbox>`, inbox_parts())
    == "en, line 1, column 18: {reason}"
  expect verdict(`<inbox>{n, plural, one {a</inbox>} other {b</inbox>}}`, inbox_parts())
    == "en, line 1, column 26: {reason}"
  expect verdict(`{n, plural, one {<inbox>a} other {b</inbox>}}`, inbox_parts())
    == "en, line 1, column 18: {reason}"
  expect verdict(`{n, plural, other {<inbox>{k, plural, other {a</inbox>}}}}`, inbox_parts(), "ja")
    == "ja, line 1, column 47: {reason}"
}

test "the innermost wrapper that's open at a form's end is reported" {
  expect verdict(`{n, plural, one {<inbox><b>a} other {}}`, inbox_parts())
    == "en, line 1, column 25: <b> has to open and close in the same form"
}

test "a translator isn't told to close a wrapper from outside the form" {
  expect verdict(`<inbox><b>{n, plural, one {a</inbox>} other {}}`, inbox_parts())
    == "en, line 1, column 29: <inbox> has to open and close in the same form"
}

test "other bad pairing in a form has its usual reason" {
  expect verdict(`<inbox>{n, plural, one {a</b>} other {}}</inbox>`, inbox_parts())
    == "en, line 1, column 26: </b> has no open <b> to close"

  source = each(
    `{n, plural, one {<inbox><b>a</inbox>} other {}}`,
    `<inbox>{n, plural, one {<b>a</inbox>} other {}}`,
  )

  expect verdict(source, inbox_parts()) == "en, line 1, column 29: expected </b>"
}

test "a missing rule or form comes after names and before pairing" {
  source = `</b>{n, plural, }`
  expect verdict(source, inbox_parts())
    == "en, line 1, column 5: the plural of 'n' needs the form 'one'"
  expect verdict(source, inbox_parts(), "tr")
    == "tr, line 1, column 5: no plural rule is known for 'tr'"
  expect verdict("{source}<ad/>", inbox_parts(), each("en", "tr"))
    .ends_with("this sentence has no part named 'ad'")
}

test "with no count declared, a plural is still rejected" {
  source = `{n, plural, one {a} other {b}}`
  expect verdict(source, []) == "en, line 1, column 1: this sentence has no part named 'n'"
  expect verdict(source, [value("n", occurs: :any_number)])
    == `en, line 1, column 1: 'n' has to be written as {n}`
}
