// Every reading of a translation has to keep the rules.

import sentences { Part, count, object, value, wrapper }
import ./helpers { Element, verdict }
import ./plural_helpers { inbox_parts }

test "a wrapper that needs words needs them in every form, and a count isn't words" {
  expect verdict(`<inbox>{n, plural, one {a message} other {#}}</inbox>`, inbox_parts())
    == "en, line 1, column 46: <inbox> needs words of its own inside it"
  expect verdict(`<inbox>{n}</inbox>`, inbox_parts())
    == "en, line 1, column 11: <inbox> needs words of its own inside it"
  expect verdict(`{n, plural, one {<inbox>a</inbox>} other {a<inbox>#</inbox>}}`, inbox_parts())
    == "en, line 1, column 52: <inbox> needs words of its own inside it"
}

test "words before or after a plural serve all of its forms" {
  plural = `{n, plural, one {} other {#}}`
  expect verdict(each("<inbox>a{plural}</inbox>", "<inbox>{plural}a</inbox>"), inbox_parts())
    == "accepted"
}

test "a combination counts even if no number would pick it" {
  expect verdict(
    `<inbox>{n, plural, one {a} other {#}}{n, plural, one {#} other {a}}</inbox>`,
    inbox_parts(),
  ) == "en, line 1, column 68: <inbox> needs words of its own inside it"
  expect verdict(`<inbox>{n, plural, few {#} other {a}}</inbox>`, inbox_parts(), "ja")
    == "ja, line 1, column 38: <inbox> needs words of its own inside it"
}

test "a count fills a required wrapper, as a value does" {
  expect verdict(`<b>{n, plural, one {{n}} other {#}}</b>`, [count("n"), wrapper("b", :bold)])
    == "accepted"
}

test "a required wrapper that's empty in one form and wordless in another is reported as empty" {
  expect verdict(`a<inbox>{n, plural, one {#} other {}}</inbox>`, inbox_parts())
    == "en, line 1, column 38: <inbox> is required, but has nothing visible inside it"
}

test "a translation is blank in some of its forms, unless it's blank in all" {
  expect verdict(`{n, plural, one {} other {<inbox>a</inbox>}}`, inbox_parts())
    == "en: the translation is blank in some of its forms"
  expect verdict(`{n, plural, one {} other { }}`, inbox_parts()) == "en: the translation is blank"
  expect verdict(`{n, plural, one {} other {a}}.`, inbox_parts(:at_most_once)) == "accepted"
}

test "a blank reading comes before an empty wrapper" {
  expect verdict(`<inbox></inbox>{n, plural, one {a} other {}}`, inbox_parts())
    == "en: the translation is blank in some of its forms"
}

test "a part that occurs once can be in each form of one plural" {
  expect verdict(`{n, plural, one {<inbox>a</inbox>} other {<inbox>b</inbox>}}`, inbox_parts())
    == "accepted"
}

test "a required part that a form lacks is reported at its label" {
  source =
    `{n, plural, =0 {No messages} one {<inbox>A message</inbox>} other {<inbox># messages</inbox>}}`
  expect verdict(source, inbox_parts())
    == "en, line 1, column 13: <inbox>…</inbox> is required, but is missing from the form '=0'"
  expect verdict(source, inbox_parts(:at_most_once)) == "accepted"
}

test "a required part that every form lacks is just missing" {
  expect verdict(`{n, plural, one {a} other {b}}`, inbox_parts())
    == "en: <inbox>…</inbox> is required, but is missing"
}

const two_required: List<Part<Element>> = [
  count("n"),
  value("v"),
  object("i", :icon, occurs: :at_least_once),
]

test "the label is that of a form that has the part nowhere in it" {
  expect verdict(`{n, plural, one {{n, plural, one {{v}} other {a}}} other {b}}`, two_required)
    == `en, line 1, column 40: {v} is required, but is missing from the form 'other'`
}

test "a form isn't blamed if all of its readings have the part, or none of its plural's forms does" {
  expect verdict(`{n, plural, one {{n, plural, one {} other {{v}}}{v}} other {b}}`, two_required)
    == `en, line 1, column 54: {v} is required, but is missing from the form 'other'`
  expect verdict(`{n, plural, one {a} other {b}}{n, plural, one {} other {{v}}}`, two_required)
    == `en, line 1, column 43: {v} is required, but is missing from the form 'one'`
}

test "missing parts are reported in the order that they were declared, however they're missing" {
  expect verdict(`{n, plural, one {a} other {<i/>}}`, two_required)
    == `en: {v} is required, but is missing`
}

test "a repeat is reported at the second use on a reading" {
  expect verdict(
    `{n, plural, one {<inbox>a</inbox>} other {b}} {k, plural, one {c} other {<inbox>d</inbox>}}`,
    inbox_parts(),
  ) == "en, line 1, column 74: 'inbox' may only be used once"
}

test "a plural can't carry a part into a wrapper that may not hold it" {
  expect verdict(`<inbox>{n, plural, one {a} other {<b>c</b>}}</inbox>`, inbox_parts())
    == "en, line 1, column 35: 'b' can't go inside <inbox>"
}
