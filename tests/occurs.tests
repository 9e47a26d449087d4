// How many times a translation may use a part.

import sentences { Declaration, Occurs, Problem, object, value, wrapper }
import ./helpers { Element, problem_with, tree }

test "a translation that omits a required link is rejected, with the reason" {
  declaration = Declaration<Element>([wrapper("terms", :link("/terms"))])
  source = each("Lisez nos conditions", `Lisez \<terms>nos conditions\</terms>`)
  expect declaration.check("fr", source) fails rejection
    and "{rejection}" == "fr: <terms>…</terms> is required, but is missing"
}

fn problems_for_up_to_three_icons(occurs: Occurs) -> List<Problem?> {
  [0, 1, 2, 3].map(uses => problem_with("a" + "<i/>".repeat(uses), [object("i", :icon, occurs)]))
}

test "each choice of occurs allows just its numbers of uses" {
  missing = Problem.missing("i", :object)
  repeated = Problem.repeated("i")
  expect problems_for_up_to_three_icons(:once) == [missing, none, repeated, repeated]
  expect problems_for_up_to_three_icons(:at_most_once) == [none, none, repeated, repeated]
  expect problems_for_up_to_three_icons(:at_least_once) == [missing, none, none, none]
  expect problems_for_up_to_three_icons(:any_number) == [none, none, none, none]
}

test "by default every part is required, and only a value may repeat" {
  expect problem_with("a", [object("i", :icon)]) == :missing("i", :object)
  expect problem_with("a", [value("v")]) == :missing("v", :value)
  expect problem_with("<b>a</b><b>a</b>", [wrapper("b", :bold)]) == :repeated("b")
  expect problem_with("<i/><i/>", [object("i", :icon)]) == :repeated("i")
  expect problem_with(`{v}{v}`, [value("v")]) is none
}

test "an optional value has to be given even if this language doesn't use it" {
  sentence = Declaration<Element>([value("name", occurs: :any_number)]).check("en", "Hello")
  expect tree(sentence) fails :not_given("name")
}
