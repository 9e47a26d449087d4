// Every reading of a translation has to keep the rules.

import sentences { count, wrapper }
import ./plural_helpers { inbox_parts, verdict }

test "a wrapper that needs words needs them in every form, and a count isn't words" {
  expect verdict(`<inbox>{n, plural, one {a message} other {#}}</inbox>`)
    == "en, line 1, column 46: <inbox> needs words of its own inside it"
  expect verdict(`<inbox>{n}</inbox>`)
    == "en, line 1, column 11: <inbox> needs words of its own inside it"
  expect verdict(`{n, plural, one {<inbox>a</inbox>} other {a<inbox>#</inbox>}}`)
    == "en, line 1, column 52: <inbox> needs words of its own inside it"
}

test "words before or after a plural serve all of its forms" {
  plural = `{n, plural, one {} other {#}}`
  expect verdict(each("<inbox>a{plural}</inbox>", "<inbox>{plural}a</inbox>")) == "accepted"
}

test "a combination counts even if no number would pick it" {
  expect verdict(`<inbox>{n, plural, one {a} other {#}}{n, plural, one {#} other {a}}</inbox>`)
    == "en, line 1, column 68: <inbox> needs words of its own inside it"
  expect verdict(`<inbox>{n, plural, few {#} other {a}}</inbox>`, "ja")
    == "ja, line 1, column 38: <inbox> needs words of its own inside it"
}

test "a count fills a required wrapper, as a value does" {
  expect verdict(`<b>{n, plural, one {{n}} other {#}}</b>`, parts: [
    count("n"),
    wrapper("b", :bold),
  ]) == "accepted"
}

test "a required wrapper that's empty in one form and wordless in another is reported as empty" {
  expect verdict(`a<inbox>{n, plural, one {#} other {}}</inbox>`)
    == "en, line 1, column 38: <inbox> is required, but has nothing visible inside it"
}

test "a translation is blank in some of its forms, unless it's blank in all" {
  expect verdict(`{n, plural, one {} other {<inbox>a</inbox>}}`)
    == "en: the translation is blank in some of its forms"
  expect verdict(`{n, plural, one {} other { }}`) == "en: the translation is blank"
  expect verdict(`{n, plural, one {} other {a}}.`, parts: inbox_parts(:at_most_once)) == "accepted"
}

test "a blank reading comes before an empty wrapper" {
  expect verdict(`<inbox></inbox>{n, plural, one {a} other {}}`)
    == "en: the translation is blank in some of its forms"
}
