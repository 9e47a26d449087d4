import markup
import sentences { Declaration, Sentence, object, value, wrapper }
import ./helpers { Element, Node, every_char, tree }

fn invitation(source: Str) -> Sentence<Element> {
  declaration =
    Declaration<Element>([wrapper("terms", :link("/terms")), object("icon", :icon), value("name")])

  declaration.check("en", source)
}

test "the parts come out in the translator's order" {
  link = Node.element(:link("/terms"), [:text("規約")])
  icon = Node.element(:icon, [])
  expect tree(invitation(`{name}さん、<terms>規約</terms>へ<icon/>`), [("name", "Ann")])
    == [:text("Annさん、"), link, :text("へ"), icon]
  expect tree(invitation(`<icon/><terms>規約</terms>{name}`), [("name", "Ann")])
    == [icon, link, :text("Ann")]
}

test "every character but the signs comes out as it was written, even after a backslash" {
  // The dot keeps a backslash from reaching past an invisible character to the next backslash.
  (before, after) = each(("e", ""), (`\`, "."))
  plain = every_char().filter(c => c is not '<' | '>' | '{' | '}' | '\\')
  source = plain.map(c => "{before}{c}{after}").join("")
  expect tree(Declaration<Element>([]).check("en", source)) == [:text(source)]
}

fn expect_shown_as_text(name: Str) {
  expect tree(invitation(`<terms>\<{name}></terms><icon/>`), [("name", name)])
    == [:element(:link("/terms"), [:text("<{name}>")]), :element(:icon, [])]
}

test "a value that looks like markup is text" {
  expect_shown_as_text(each("<icon/>", "</terms>", "icon/", `{name}`, `\<`, `\`, "&lt;", ""))
}

test "nothing is put around a value that has a direction control" {
  expect_shown_as_text("Ann\u{202e}")
}

test "any value is text" (name: Text) { expect_shown_as_text(name) }

test "an empty value makes no piece of text" {
  expect tree(invitation(`<terms>{name}</terms><icon/>`), [("name", "")])
    == [:element(:link("/terms"), []), :element(:icon, [])]
}

test "each declared value has to be given once, and others are ignored" {
  sentence = invitation(`<terms>{name}</terms><icon/>`)
  expect tree(sentence, [("nmae", "Ann")]) fails :not_given("name")
  expect tree(sentence, [("name", "Ann"), ("name", "Bo")]) fails :given_twice("name")
  expect tree(sentence, [("icon", "x"), ("name", "Ann")]) == tree(sentence, [("name", "Ann")])
}

fn text_html(text: Str) -> Html { "{text}" }

fn element_html(element: Element, children: List<Html>) -> Html {
  match element {
    :link(url) => "<a href='{url}'>{children}</a>"
    :bold => "<b>{children}</b>"
    :icon => "<img>"
  }
}

test "neither a translation's text nor a value can add a tag to HTML" {
  sentence = invitation(`\<script> <terms>{name}</terms><icon/>`)
  pieces = sentence.render([("name", "<i>")], text_html, element_html)
  html: Html = "{pieces}"
  expect html.text() == "&lt;script&gt; <a href='/terms'>&lt;i&gt;</a><img>"
}

data NoIcons {}

test "a failure in the caller's function is passed on" {
  sentence = invitation(`<terms>{name}</terms><icon/>`)
  expect sentence.render(
    [("name", "Ann")],
    text => text.size,
    (element, widths) => {
      if element is :icon { fail NoIcons {} }
      widths.sum()
    },
  ) fails NoIcons {}
}

unique type Widget { id: Int }

test "neither an element nor the output has to be copyable" {
  declaration = Declaration([object("field", Widget { id: 7 })])
  sentence = declaration.check("en", "Days: <field/>")
  widgets = sentence.render([], _ => Widget { id: 0 }, (widget, _) => Widget { id: widget.id })
  expect widgets.map(widget => widget.id) == [0, 7]
}
