// Which form of a plural is shown.

import sentences { Count, ValueError }
import ./helpers { shown, tree }
import ./plural_helpers { checked }

const messages =
  `You have <inbox>{n, plural, =0 {no messages} one {a message} other {# messages}}</inbox>.`

test "one checked sentence serves every number" {
  sentence = checked(messages)
  expect shown(sentence, 0) == "You have [no messages]."
  expect shown(sentence, 1) == "You have [a message]."
  expect shown(sentence, 1200) == "You have [1200 messages]."
}

test "the number picks the form, and its text is inserted as plain text" {
  (number, text) = each((1200, "1,200"), (2, "<b>#</b>"), (2, "0"), (2, "1"))
  counts = [Count { name: "n", number, text }, Count { name: "k", number: 0 }]
  expect tree(checked(messages), [("name", "")], counts)
    == [:text("You have "), :element(:link("/inbox"), [:text("{text} messages")]), :text(".")]
}

test "a negative or missing count is refused" {
  expect shown(checked(messages), -1) fails ValueError(:negative("n"))
  expect tree(checked(messages), [("name", "")], [Count { name: "n", number: 1 }]) fails ValueError(
    :not_given("k")
  )
}

test "a matching = form wins, wherever it's written" {
  forms = `one {# файл} few {# файла} many {# файлов} other {# файла} =1 {один файл}`
  sentence = checked("<inbox>\{n, plural, {forms}}</inbox>", "ru")
  expect [0, 1, 12, 21, 22, 111].map(n => shown(sentence, n))
    == ["[0 файлов]", "[один файл]", "[12 файлов]", "[21 файл]", "[22 файла]", "[111 файлов]"]
}

test "a spare form is allowed, and never shown" {
  sentence = checked(
    `<inbox>{n, plural, other {a} zero {b} two {c} =18446744073709551616 {d} one {e}}</inbox>`
  )
  expect shown(sentence, each(0, 2, Int.max_value())) == "[a]"
}

test "plurals nest, and each has its own # and labels" {
  sentence = checked(
    `<inbox>Box #1</inbox>: {n, plural, one {one file} other {# files in `
      + `{k, plural, one {folder \##} other {# folders, {n} in all}}}}`
  )
  expect shown(sentence, 5, k: 1) == "[Box #1]: 5 files in folder #1"
  expect shown(sentence, 5, k: 2) == "[Box #1]: 5 files in 2 folders, 5 in all"
  expect shown(sentence, 1, k: 2) == "[Box #1]: one file"
}
