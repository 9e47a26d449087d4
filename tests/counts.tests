// Declaring a count, and giving it a number.

import sentences { Count, Declaration, Part, ValueError, count, value }
import ./helpers { Element, Node, problem_with, tree }

const parts: List<Part<Element>> = [count("n"), value("name", occurs: :any_number)]

fn rendered(source: Str, counts: [Count], values: [(Str, Str)] = [("name", "Ann")]) -> List<Node> {
  tree(Declaration(parts).check("en", source), values, counts)
}

fn n(number: Int) -> Count { Count { name: "n", number } }

test "a count is shown as its digits, unless it's given a text" {
  expect rendered(`{n}`, [n(0)]) == [:text("0")]
  expect rendered(`{n} of {n}`, [n(1200)]) == [:text("1200 of 1200")]
  expect rendered(`{n}`, [Count { name: "n", number: 1200, text: 1200.with_commas() }])
    == [:text("1,200")]
}

test "any text for a count is text" (text: Text) {
  expect rendered(`\<{n}>`, [Count { name: "n", number: 1, text }]) == [:text("<{text}>")]
}

test "a missing, repeated or negative count is refused, even if this language doesn't use it" {
  source = each(`{n}`, "a")
  expect rendered(source, []) fails ValueError(:not_given("n"))
  expect rendered(source, [n(1), n(1)]) fails ValueError(:given_twice("n"))
  expect rendered(source, [n(each(-1, Int.min_value()))]) fails ValueError(:negative("n"))
}

test "a value and a count can't stand in for each other, or share a name" {
  expect rendered("a", [], [("name", "Ann"), ("n", "1")]) fails ValueError(:not_given("n"))
  expect rendered("a", [n(1), Count { name: "name", number: 1 }], []) fails ValueError(
    :not_given("name")
  )
  expect rendered("a", [n(1)], [("name", "Ann"), ("n", "1")]) fails ValueError(:given_twice("n"))
}

test "a count that wasn't declared is ignored" {
  expect rendered(`{n}`, [Count { name: "k", number: each(-1, 2) }, n(1)]) == [:text("1")]
}

test "a count can't be written as a tag" {
  expect problem_with(each("<n>a</n>", "<n/>"), parts) == :wrong_form("n", :count)
}
