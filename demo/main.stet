// Prints a sign-up prompt as HTML for four readers. Two of the translations are broken, and the
// user's name looks like a tag. Then it prints a Russian plural for four numbers.

import markup
import sentences { Count, Declaration, count, object, value, wrapper }

type Element = link(Text) | strong | checkbox

const catalog: Map<Text, Text> = Map.of_pairs([
  ("en", `<agree/> {name}, read <terms>our <b>terms</b></terms> before joining.`),
  ("ja", `{name}さん、参加する前に<terms>利用規約</terms>をお読みください。<agree/>`),
  ("fr", `<agree/> {name}, lisez nos conditions avant de vous inscrire.`),
  ("de", `<agree/> {name}, lies <terms>die AGB</terms> und <shop>kauf ein</shop>.`),
])

const unread_in_russian: Text = `У вас <inbox>{n, plural, =0 {нет писем} one {# письмо} `
  + `few {# письма} many {# писем} other {# письма}}</inbox>.`

fn text_html(text: Str) -> Html { "{text}" }

fn element_html(element: Element, children: List<Html>) -> Html {
  match element {
    :link(url) => "<a href='{url}'>{children}</a>"
    :strong => "<strong>{children}</strong>"
    :checkbox => "<input type='checkbox' name='agree'>"
  }
}

fn main() {
  print_prompts()
  print_unread()
}

fn print_prompts() {
  prompt = Declaration<Element>([
    wrapper("terms", :link("/terms"), may_hold: ["b"], needs_words: true),
    wrapper("b", :strong, occurs: :any_number),
    object("agree", :checkbox),
    value("name"),
  ])

  for preferred in ["en", "ja", "fr", "de"] {
    sentence = prompt.choose(
      [preferred, "en"],
      language => catalog.get(language),
      rejection => Log.line("rejected {rejection}"),
    )

    pieces = sentence.render([("name", "<b>Ann</b>")], text_html, element_html)
    paragraph: Html = "<p lang='{sentence.language}'>{pieces}</p>"
    Console.print(paragraph.text())
  }
}

fn print_unread() {
  unread = Declaration<Element>([wrapper("inbox", :link("/inbox"), needs_words: true), count("n")])
  sentence = unread.check("ru", unread_in_russian)
  for number in [0, 3, 12, 21] {
    pieces = sentence.render([], text_html, element_html, counts: [Count { name: "n", number }])
    paragraph: Html = "<p lang='{sentence.language}'>{pieces}</p>"
    Console.print(paragraph.text())
  }
}
