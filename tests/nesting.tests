import sentences { Declaration, Part, object, value, wrapper }
import ./helpers { Element, problem_with, tree }

const parts: List<Part<Element>> = [
  wrapper("terms", :link("/terms"), occurs: :any_number, may_hold: ["b", "icon"]),
  wrapper("help", :link("/help"), occurs: :any_number),
  wrapper("b", :bold, occurs: :any_number, may_hold: ["terms", "help"]),
  object("icon", :icon, occurs: :any_number),
  value("name", occurs: :any_number),
]

test "parts nest where that's declared" {
  sentence = Declaration(parts).check("en", "a<terms>b<b>c</b><icon/></terms>d")
  expect tree(sentence, [("name", "")]) == [
    :text("a"),
    :element(:link("/terms"), [:text("b"), :element(:bold, [:text("c")]), :element(:icon, [])]),
    :text("d"),
  ]
}

test "by default a wrapper holds only text and values" {
  expect problem_with(`<help>a {name}</help><icon/>`, parts) is none
  expect problem_with("<help><icon/></help>", parts) == :not_allowed_inside("icon", "help")
  expect problem_with("<help><b>a</b></help>", parts) == :not_allowed_inside("b", "help")
  expect problem_with("<help><help>a</help></help>", parts) == :not_allowed_inside("help", "help")
}

test "emphasis can't carry one link inside another" {
  expect problem_with("<terms><b>a</b></terms> <b><help>a</help></b>", parts) is none
  expect problem_with("<terms><b><help>a</help></b></terms>", parts)
    == :not_allowed_inside("help", "terms")
}

test "if several wrappers refuse a part, the outermost is named, whatever came before" {
  expect problem_with(each("", "<help>a</help>") + "<b><help><icon/></help></b>", parts)
    == :not_allowed_inside("icon", "b")
}

test "a misspelled name in may_hold is refused" {
  expect Declaration([wrapper("b", Element.bold, may_hold: ["trems"])]) fails :holds_undeclared(
    "trems"
  )
}

test "a wrapper that may hold itself nests deeper than a call stack could" {
  declaration = Declaration([wrapper("b", Element.bold, occurs: :at_least_once, may_hold: ["b"])])
  sentence = declaration.check("en", "<b>".repeat(100_000) + "a" + "</b>".repeat(100_000))
  expect sentence.render([], _ => 0, (_, depths) => depths[0] + 1) == [100_000]
}
