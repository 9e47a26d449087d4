# sentences

A Stet package that renders translated sentences with links, emphasis and widgets in them.
In "Read our terms before joining", the link belongs in a different place in each language.
Translators choose where such parts go, with simple tags, and your program chooses what they are.
A translation that loses a required link, or adds one of its own, is never shown.

Add it to your project with `stet add PATH/TO/THIS/FOLDER local/sentences`. Your program needs no
proofs of its own to be released, though its first release takes a while to check the package's.

It takes three steps to show a sentence. You declare its parts, choose the first of the reader's
languages that has a usable translation, and render that with two functions of your own. Put this in
src/main.stet, and run it with `stet run src/main.stet`:

```stet
import markup
import local/sentences { Declaration, object, value, wrapper }

type Element = link(Text) | icon

const catalog: Map<Text, Text> = Map.of_pairs([
  ("fr", `{name}, lisez nos conditions.`),
  ("en", `{name}, read <terms>our terms<icon/></terms> before joining.`),
])

fn text_html(text: Str) -> Html { "{text}" }

fn element_html(element: Element, children: List<Html>) -> Html {
  match element {
    :link(url) => "<a href='{url}'>{children}</a>"
    :icon => "<img src='/open.svg' alt=''>"
  }
}

fn main() {
  prompt = Declaration<Element>([
    wrapper("terms", :link("/terms"), may_hold: ["icon"], needs_words: true),
    object("icon", :icon, occurs: :at_most_once),
    value("name"),
  ])

  sentence = prompt.choose(
    ["fr", "en"],
    language => catalog.get(language),
    rejection => Log.line("rejected {rejection}"),
  )

  pieces = sentence.render([("name", "<Ann>")], text_html, element_html)
  html: Html = "{pieces}"
  Console.print(html.text())
}
```

The French has lost its link, so this logs why and prints the English:

    rejected "fr: <terms>…</terms> is required, but is missing"
    &lt;Ann&gt;, read <a href='/terms'>our terms<img src='/open.svg' alt=''></a> before joining.

demo/main.stet is a longer example. Build it with `stet build demo/main.stet`, and run tmp/main.

## Declaring a sentence

| You declare | A translator writes | By default it occurs |
|-|-|-|
| `wrapper("terms", element)` | `<terms>words</terms>` | `:once` |
| `object("icon", element)` | `<icon/>` | `:once` |
| `value("name")` | `{name}` | `:at_least_once` |
| `count("n")` | `{n}`, or a plural | any number of times, always |

- An element is a value of any type of yours. To mix several types, use a variant.
- A name is made of letters, digits and underscores, in any script, and capitals matter.
- `occurs` is `:once`, `:at_most_once`, `:at_least_once` or `:any_number`.
- Text and values can go anywhere. A wrapper or an object can go inside wrappers only if every one
  of them names it in `may_hold`.
- A required wrapper has to hold visible text, a value or an object. A value counts even if you
  then give a blank one, which leaves nothing to click.
- To rule that out, declare the wrapper with `needs_words: true`. Every use of it, required or
  optional, then has to hold a visible letter or digit, of any script, in the translation's own
  text. Text in a wrapper inside it counts. Values, objects, punctuation and symbols don't.
- Tags have no attributes. For the signs themselves, translators write `\<`, `\{`, `\}` and `\\`.
  Invisible characters after the backslash, such as direction marks, don't break an escape. They stay
  in the text, before the sign.

## Plurals

Declare a count, and translators can vary their words by it. With the types and functions above:

```stet
inbox = Declaration<Element>([wrapper("inbox", :link("/inbox"), needs_words: true), count("n")])
sentence = inbox.check(
  "en",
  `You have <inbox>{n, plural, =0 {no messages} one {a message} other {# messages}}</inbox>.`,
)

counts = [Count { name: "n", number: 1200, text: "1,200" }]
pieces = sentence.render([], text_html, element_html, counts)
```

That's `You have <a href='/inbox'>1,200 messages</a>.` Without `text`, a count is shown as its
digits. Import `count` and `Count` with the other names.

- A form's label is `zero`, `one`, `two`, `few`, `many`, `other`, or `=` and a whole number. A plural
  needs `other` and every form that its language uses, in any order, and may have more.
- A matching `=` form is shown, or else the one that the translation's language picks, or else `other`.
- A form can be empty, or hold anything, even plurals. In it, `#` is the innermost plural's count, and
  `\#` is the sign itself. Apostrophes are plain text, and there's no `select` or `offset:`.
- **In a form, `#` is the count even inside a word,** as `#件` needs. So `C#` has to be written `C\#`.
- In a form, a fullwidth `＃` is refused, since it could mean the count or the sign. Write `#` or `\＃`.
  Other lookalikes, such as `♯` and `﹟`, are still text.
- A wrapper goes around a whole plural, or inside one form.
- A *reading* is what's left after taking one form from each plural. Every reading has to keep your
  rules, even one that no numbers would pick. An inserted count is like a value, so it isn't words.

These languages are built in, and go by the name up to any hyphen, so `fr-CA` has the rule of `fr`.

| Languages | Forms besides `other` |
|-|-|
| ja, ko, zh | None |
| de, en, nl | `one` for 1 |
| es, it | `one` for 1, and an optional `many` for each multiple of 1,000,000 except 0 |
| fr | `one` for 0 and 1, and an optional `many` as in Spanish |
| ru, uk | `one` if it ends in 1 but not 11, `few` if it ends in 2–4 but not 12–14, and else `many` |
| pl | `one` for 1, `few` as in Russian, and else `many` |
| ar | `zero`, `one` and `two` for 0, 1 and 2, `few` if the last two digits make 3–10, and `many` if 11–99 |

In any other language, a translation with a plural is rejected until you give a rule. Yours also win
over those above. Your rule is looked for under the whole name, and then under each shorter name that
ends before a hyphen. So `zh-Hant-TW` tries yours for `zh-Hant-TW`, `zh-Hant` and `zh`, and only then
the built-in one. That's for plural rules alone, and not for choosing a translation.

```stet
fn turkish(number: Int) -> Category { if number == 1 { :one } else { :other } }

rule = PluralRule { forms: [:one], pick: turkish }
inbox = Declaration<Element>([count("n")], plural_rules: Map.of_pairs([("tr", rule)]))
sentence = inbox.check("tr", `{n, plural, one {bir ileti} other {# ileti}}`)
pieces = sentence.render([], text_html, element_html, [Count { name: "n", number: 1 }])
```

That's `bir ileti`. Import `Category` and `PluralRule` too, and put `turkish` outside `main`.

**A rule that might panic stops your program's release.** Stet has to prove that `pick` returns for
every `Int`, even a negative one, though it's never given one. So `forms[number % 3]` is refused, and
so is a call of `panic`. The failure is reported as a claim in this package that isn't proved.

## Single spacing

A translation's spacing is normally rendered as it was written, and an empty value or form can leave
two spaces. Where a reader would see that, as in a notification, ask for single spacing:

```stet
greeting = Declaration<Element>(
  [wrapper("terms", :link("/terms")), value("title"), value("name")],
  single_spaced: true,
)

sentence = greeting.check("en", "Dear \{title} \{name},\n  read <terms> our terms </terms>\n")
pieces = sentence.render([("title", ""), ("name", "Ann")], text_html, element_html)
```

That's `Dear Ann, read <a href='/terms'>our terms</a>`.

- Spacing is the ordinary space, the tab, the carriage return and the line feed, and nothing else.
  Each run of it becomes one space, or none at the start or end of the sentence.
- A run carries on across the edge of a form or a wrapper, and across anything that's empty. An
  object or an invisible character ends it, as a word does.
- The space takes the place of the run's character that's inside the fewest wrappers, or the first
  of those. A wrapper that's left with nothing inside is still built.
- **The spacing in a value or a count's text is never changed,** so tidy those yourself. A run that
  has some of it is left with just that, so `{title} Lee` with the title `Dr ` has one space.
- Checking is the same, and a rejection's position is in the translation as it was written.

**It works alike in every language,** so a line break becomes a space even in Japanese, which has no
spaces between its words.

**It knows nothing of punctuation,** so an empty value, or a form that's laid out over several lines,
can leave a space before a comma or a full stop. With an empty name, `Dear {name}, see` gives
`Dear , see`.

## Calls

| Call | What it does | It fails with |
|-|-|-|
| `Declaration<Element>(parts, plural_rules, single_spaced)` | Declares a sentence. The last two are optional. | `DeclarationError` |
| `declaration.check(language, source)` | Returns a `Sentence` if the translation is usable. Use it to test a whole catalog before you ship. | `Rejection`, which has the `language`, the `problem` and any `position` |
| `declaration.choose(languages, translation_for, report)` | Returns the first usable translation, and calls `report` for each rejected one before it. `sentence.language` says which it is. | `NoUsableTranslation` |
| `sentence.render(values, text, element, counts)` | Returns a list of whatever your two functions build, such as HTML, view nodes or text. Leave out `counts` if you declared none. | `ValueError`, if a declared value or count isn't given, a name is given twice, or a count is negative |

A `Declaration` can't be a `const`, so build it once and keep it.

A `Sentence` can be kept and rendered many times. Your functions may use ports, and their failures
are passed on. `text` is given raw text, so it has to do any escaping that your output needs, as
`Html` does by itself. Number formats, and giving `fr`'s translation to `fr-CA`, are left to you.

**A value is inserted byte for byte, with nothing put around it.** So one that has a direction
control, such as U+202E, can change the direction of the text after it. Guarding against that is
left to you.

**A program that says `must not panic` is refused** where it calls `check` or `choose`, since they
reach a guard in Stet's own sets. It can say `must only panic explicitly` instead, and a function of
yours that calls `check` can say `claim never panics`.

## What's proved

Stet's prover has shown that these hold for every input. All but the last take it as given that a
translation was parsed into the right tags, plurals and text, which is mostly only tested.

- **A declaration means what you wrote.** It has just your parts, each with its own rules and element.
  It's refused only for an invalid or repeated name, or an undeclared one in `may_hold`.
- **`check` accepts a translation if, and only if, it keeps the rules above.** Those cover its names,
  how its tags pair up and nest, how often parts occur, what its wrappers hold and which forms its
  plurals have. It also has to show something, whichever forms are picked.
- **A rejection tells the truth.** The translation has that problem, at the tag, plural or form that's
  pointed to.
- **A reader gets their first usable language.** `choose` fails only if there is none, and reports
  each rejection on the way, once and in order.
- **Each plural shows the right form,** by the most specific rule that you gave, or else the built-in
  one. Whatever the numbers and values are, a required link is still there, and a wrapper that needs
  words still has them.
- **Only your elements are built.** Each wrapper and object that's shown is built once, from the
  element that you declared for it. Values and counts are shown as text, byte for byte.
- **Nothing is lost, added or moved.** The output has the translation's text, order and nesting.
  Single spacing changes only the translation's own spacing.
- **`render` fails only for a mistake of yours,** which is a missing value or count, a name that's
  given twice, or a negative count. The error names a mistake that you really made.
- **No translation can crash or hang your program.** `check`, `choose` and `render` always end and
  never panic, unless memory runs out.

The proofs don't cover your own code. They use `Int` elements, the built-in plural rules, and
stand-ins for your functions that never fail. So plurals that use a `pick` of your own are only tested.

## What's only tested

Many of these tests compare the package with a *model*, which is a slow and simple way to do the job.

- **How a translation is parsed** is compared with a model on about 200,000 short strings. Tests also
  cover plurals, which count a `#` stands for, and the reason and position for a mistake in syntax.
  Escapes and the refusal of `＃` are proved only in part, so count them as tested.
- **Which characters are visible, are letters or digits, or can be in a name** is tested by trying
  every character in a link, and every letter, digit and sign in a name. That invisible ones are
  ignored in a tag is tested too.
- **The built-in plural rules,** and which of them a language gets, are compared with a model on about
  20,000 numbers each.
- **Where single spacing leaves its spaces** is proved only in part. It's tried on about 400,000 short
  translations, and those that are accepted are compared with a model.
- **The details of a rejection** are tested by example. Those are its wording, its line and column,
  and which problem or form is named when there are several.
- **The calls' defaults** are tested, and so is that `text` is given whole runs of text and never an
  empty one, and that your functions' failures are passed on.
- **The whole path from a translation to its output** is compared with models on 40,000 random
  translations, many of them with plurals.
- **Speed** is tested with 200,000 tags or runs of spacing, 100,000 plurals, and 100,000 levels of
  nesting. That leaves out your own functions. Those above copy the HTML at each level, so they're
  slow on deep nesting, which needs a wrapper that may hold itself.
- **That your program can be released** is tested by test/callers.sh, which releases and runs the
  examples above, and programs with other elements, functions and plural rules.
