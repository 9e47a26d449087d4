import sentences { Count, Declaration, Part, Sentence, count, object, value, wrapper }
import ./helpers { Element, Node, every_char, shown, tree }

fn parts() -> List<Part<Element>> {
  [
    wrapper("terms", :link("/terms"), may_hold: ["b"]),
    wrapper("b", :bold, occurs: :any_number),
    object("icon", :icon, occurs: :any_number),
    value("title", occurs: :any_number),
    value("name", occurs: :any_number),
    count("n"),
  ]
}

fn spaced(source: Str, language: Str = "en") -> Sentence<Element> {
  Declaration(parts(), single_spaced: true).check(language, source)
}

fn pieces_of(source: Str) -> List<Node> {
  tree(spaced(source), [("title", ""), ("name", "Ann")], [Count { name: "n", number: 2 }])
}

fn terms(text: Str) -> Node { :element(:link("/terms"), [:text(text)]) }

const laid_out = "\n  Read <terms>our terms</terms>\r\n\tbefore  joining\tus.\n"

test "each run of spacing becomes one space, or none at an end" {
  expect shown(spaced(laid_out)) == "Read [our terms] before joining us."
}

test "single spacing is off unless it's asked for" {
  expect shown(Declaration(parts()).check("en", laid_out))
    == "\n  Read [our terms]\r\n\tbefore  joining\tus.\n"
}

test "a sentence that's chosen from several languages is single-spaced too" {
  catalog: Map<Text, Text> = Map.of_pairs([("fr", "Lisez."), ("en", laid_out)])
  declaration = Declaration(parts(), single_spaced: true)
  sentence = declaration.choose(["fr", "en"], language => catalog.get(language), _ => {})
  expect shown(sentence) == "Read [our terms] before joining us."
}

test "a run carries on across the edges of forms and wrappers" {
  plural = "\{n, plural,\n one \{\n  # form\n }\n other \{\n  # forms\n }\n}"
  expect shown(spaced("You have <terms>{plural}</terms> to sign.")) == "You have [2 forms] to sign."
}

test "a run carries on across an empty value, form or count" {
  sentence = spaced(
    `Dear {title} {name}, read {n, plural, one {} other {all # of}} <terms>our terms</terms>.`
  )
  expect shown(sentence, n: 1, title: "", name: "Ann") == "Dear Ann, read [our terms]."
  expect shown(sentence, n: 3, title: "Dr", name: "Lee")
    == "Dear Dr Lee, read all 3 of [our terms]."
  expect shown(sentence, n_text: "") == "Dear Ann, read all of [our terms]."
}

test "the space goes inside the fewest wrappers, and first if there's a tie" {
  expect pieces_of("<b> Note: </b><terms> read this </terms> ")
    == [:element(:bold, [:text("Note: ")]), terms("read this")]
  expect shown(spaced("<terms><b>a </b> </terms><b> c</b>")) == "[[a] ][c]"
  expect shown(spaced("<terms><b>a </b></terms><b> c</b>")) == "[[a]][ c]"
  expect shown(spaced("a<terms> b </terms>c")) == "a[ b ]c"
}

test "a wrapper that's left with nothing is built, with no pieces" {
  expect pieces_of("<terms>a</terms> <b> </b> c")
    == [terms("a"), :text(" "), :element(:bold, []), :text("c")]
  expect pieces_of(` <terms> {title} </terms> `) == [:element(:link("/terms"), [])]
}

test "an object ends a run" {
  icon = Node.element(:icon, [])
  expect pieces_of(" <icon/>  <icon/>\n<terms>Help</terms>")
    == [icon, :text(" "), icon, :text(" "), terms("Help")]
}

test "no other character is spacing" {
  expect shown(spaced("<terms>Terms</terms>\u{a0}\u{a0}:  yes \u{a0}"))
    == "[Terms]\u{a0}\u{a0}: yes \u{a0}"

  others = every_char().filter(c => c is not ' ' | '\t' | '\r' | '\n' | '<' | '{' | '}' | '\\')
  text = Text.from_chars(others)
  expect pieces_of("<terms> {text} </terms>") == [terms(text)]
}

test "a line break in Japanese becomes a space" {
  expect shown(spaced("<terms>規約</terms>を\n読む\u{3000}\n", "ja")) == "[規約]を 読む\u{3000}"
}

test "a rejection has its position in the translation as it was written" {
  declaration = Declaration(parts(), single_spaced: each(false, true))
  expect declaration.check("en", "\n  Read  <shop>this</shop>") fails rejection
    and "{rejection}" == "en, line 2, column 9: this sentence has no part named 'shop'"
}

test "a value or a count's text keeps its own spacing, even at an end of the sentence" {
  text = each("Ann  Lee", "a\r\n\tb", " Ann ", " ", "\n\n")
  inserted = each(`{name}`, `{n}`, `{n, plural, one {#} other { # }}`)
  expect shown(spaced(" <terms> {inserted} </terms> "), n_text: text, name: text) == "[{text}]"
}

test "a run that has a value's spacing gets no more" {
  sentence = spaced(`Dear {title} <terms>{name}</terms> !`)
  expect shown(sentence, title: each("Dr ", " Dr", " Dr ")) == "Dear Dr [Ann] !"
  expect shown(sentence, title: " ") == "Dear [Ann] !"
  expect shown(sentence, title: "Dr", name: "Ann  Lee\n") == "Dear Dr [Ann  Lee\n]!"
}

test "a run that has a value's tab or line break gets no space" {
  space = each("\t", "\n", "\r")
  declaration = Declaration<Element>([value("name", occurs: :any_number)], single_spaced: true)
  expect shown(declaration.check("en", `Hi {name}.`), name: "{space}Ann") == "Hi{space}Ann."
  expect shown(declaration.check("en", `{name} Lee`), name: "Ann{space}") == "Ann{space}Lee"
}

test "an invisible character ends a run" {
  expect shown(spaced("<terms>a</terms>  \u{200e}  b")) == "[a] \u{200e} b"
}
