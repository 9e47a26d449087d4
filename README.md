# sentences

A Stet package that renders translated sentences with links, emphasis and widgets in them.
Translators choose where those parts go, and your program chooses what they are.

Add it to your project with `stet add PATH/TO/THIS/FOLDER local/sentences`. Your program needs no
proofs of its own to be released, though its first release takes a while to check the package's.

```stet
import markup
import local/sentences { Declaration, object, value, wrapper }

type Element = link(Text) | icon

const catalog: Map<Text, Text> = Map.of_pairs([
  ("fr", `{name}, lisez nos conditions.`),
  ("en", `{name}, read <terms>our terms<icon/></terms> before joining.`),
])

fn text_html(text: Str) -> Html { "{text}" }

fn element_html(element: Element, children: List<Html>) -> Html {
  match element {
    :link(url) => "<a href='{url}'>{children}</a>"
    :icon => "<img src='/open.svg' alt=''>"
  }
}

fn main() {
  prompt = Declaration<Element>([
    wrapper("terms", :link("/terms"), may_hold: ["icon"], needs_words: true),
    object("icon", :icon, occurs: :at_most_once),
    value("name"),
  ])

  sentence = prompt.choose(
    ["fr", "en"],
    language => catalog.get(language),
    rejection => Log.line("rejected {rejection}"),
  )

  pieces = sentence.render([("name", "<Ann>")], text_html, element_html)
  html: Html = "{pieces}"
  Console.print(html.text())
}
```

The French has lost its link, so this logs why and prints the English:

    rejected "fr: <terms>…</terms> is required, but is missing"
    &lt;Ann&gt;, read <a href='/terms'>our terms<img src='/open.svg' alt=''></a> before joining.

demo/main.stet is a longer example. Build it with `stet build demo/main.stet`, and run tmp/main.

## Declaring a sentence

| You declare | A translator writes | By default it occurs |
|-|-|-|
| `wrapper("terms", element)` | `<terms>words</terms>` | `:once` |
| `object("icon", element)` | `<icon/>` | `:once` |
| `value("name")` | `{name}` | `:at_least_once` |
| `count("n")` | `{n}`, or a plural | any number of times, always |

- An element is a value of any type of yours. To mix several types, use a variant.
- A name is made of letters, digits and underscores, in any script, and capitals matter.
- `occurs` is `:once`, `:at_most_once`, `:at_least_once` or `:any_number`.
- Text and values can go anywhere. A wrapper or an object can go inside wrappers only if every one
  of them names it in `may_hold`.
- A required wrapper has to hold visible text, a value or an object. A value counts even if you
  then give a blank one, which leaves nothing to click.
- To rule that out, declare the wrapper with `needs_words: true`. Every use of it, required or
  optional, then has to hold a visible letter or digit, of any script, in the translation's own
  text. Text in a wrapper inside it counts. Values, objects, punctuation and symbols don't.
- Tags have no attributes. For the signs themselves, translators write `\<`, `\{`, `\}` and `\\`.
  Invisible characters after the backslash, such as direction marks, don't break an escape. They stay
  in the text, before the sign.

## Plurals

Declare a count, and translators can vary their words by it. With the types and functions above:

```stet
inbox = Declaration<Element>([wrapper("inbox", :link("/inbox"), needs_words: true), count("n")])
sentence = inbox.check(
  "en",
  `You have <inbox>{n, plural, =0 {no messages} one {a message} other {# messages}}</inbox>.`,
)

counts = [Count { name: "n", number: 1200, text: "1,200" }]
pieces = sentence.render([], text_html, element_html, counts)
```

That's `You have <a href='/inbox'>1,200 messages</a>.` Without `text`, a count is shown as its
digits. Import `count` and `Count` with the other names.

- A form's label is `zero`, `one`, `two`, `few`, `many`, `other`, or `=` and a whole number. A plural
  needs `other` and every form that its language uses, in any order, and may have more.
- A matching `=` form is shown, or else the one that the translation's language picks, or else `other`.
- A form can be empty, or hold anything, even plurals. In it, `#` is the innermost plural's count, and
  `\#` is the sign itself. Apostrophes are plain text, and there's no `select` or `offset:`.
- **In a form, `#` is the count even inside a word,** as `#件` needs. So `C#` has to be written `C\#`.
- In a form, a fullwidth `＃` is refused, since it could mean the count or the sign. Write `#` or `\＃`.
  Other lookalikes, such as `♯` and `﹟`, are still text.
- A wrapper goes around a whole plural, or inside one form.
- A *reading* is what's left after taking one form from each plural. Every reading has to keep your
  rules, even one that no numbers would pick. An inserted count is like a value, so it isn't words.

These languages are built in, and go by the name up to any hyphen, so `fr-CA` has the rule of `fr`.

| Languages | Forms besides `other` |
|-|-|
| ja, ko, zh | None |
| de, en, nl | `one` for 1 |
| es, it | `one` for 1, and an optional `many` for each multiple of 1,000,000 except 0 |
| fr | `one` for 0 and 1, and an optional `many` as in Spanish |
| ru, uk | `one` if it ends in 1 but not 11, `few` if it ends in 2–4 but not 12–14, and else `many` |
| pl | `one` for 1, `few` as in Russian, and else `many` |
| ar | `zero`, `one` and `two` for 0, 1 and 2, `few` if the last two digits make 3–10, and `many` if 11–99 |

In any other language, a translation with a plural is rejected until you give a rule. Yours also win
over those above. Your rule is looked for under the whole name, and then under each shorter name that
ends before a hyphen. So `zh-Hant-TW` tries yours for `zh-Hant-TW`, `zh-Hant` and `zh`, and only then
the built-in one. That's for plural rules alone, and not for choosing a translation.

```stet
fn turkish(number: Int) -> Category { if number == 1 { :one } else { :other } }

rule = PluralRule { forms: [:one], pick: turkish }
inbox = Declaration(parts, plural_rules: Map.of_pairs([("tr", rule)]))
```

**A rule that might panic stops your program's release.** Stet has to prove that `pick` returns for
every `Int`, even a negative one, though it's never given one. So `forms[number % 3]` is refused, and
so is a call of `panic`. The failure is reported as a claim in this package that isn't proved.

## Single spacing

A translation's spacing is normally rendered as it was written, and an empty value or form can leave
two spaces. Where a reader would see that, as in a notification, ask for single spacing:

```stet
greeting = Declaration<Element>(
  [wrapper("terms", :link("/terms")), value("title"), value("name")],
  single_spaced: true,
)

sentence = greeting.check("en", "Dear \{title} \{name},\n  read <terms> our terms </terms>\n")
pieces = sentence.render([("title", ""), ("name", "Ann")], text_html, element_html)
```

That's `Dear Ann, read <a href='/terms'>our terms</a>`.

- Spacing is the ordinary space, the tab, the carriage return and the line feed, and nothing else.
  Each run of it becomes one space, or none at the start or end of the sentence.
- A run carries on across the edge of a form or a wrapper, and across anything that's empty. An
  object or an invisible character ends it, as a word does.
- The space takes the place of the run's character that's inside the fewest wrappers, or the first
  of those. A wrapper that's left with nothing inside is still built.
- **The spacing in a value or a count's text is never changed,** so tidy those yourself. A run that
  has some of it is left with just that, so `{title} Lee` with the title `Dr ` has one space.
- Checking is the same, and a rejection's position is in the translation as it was written.

**It works alike in every language,** so a line break becomes a space even in Japanese, which has no
spaces between its words.

## Calls

| Call | What it does | It fails with |
|-|-|-|
| `Declaration<Element>(parts, plural_rules, single_spaced)` | Declares a sentence. The last two are optional. | `DeclarationError` |
| `declaration.check(language, source)` | Returns a `Sentence` if the translation is usable. Use it to test a whole catalog before you ship. | `Rejection`, which has the `language`, the `problem` and any `position` |
| `declaration.choose(languages, translation_for, report)` | Returns the first usable translation, and calls `report` for each rejected one before it. `sentence.language` says which it is. | `NoUsableTranslation` |
| `sentence.render(values, text, element, counts)` | Returns a list of whatever your two functions build, such as HTML, view nodes or text. Leave out `counts` if you declared none. | `ValueError`, if a declared value or count isn't given, a name is given twice, or a count is negative |

A `Declaration` can't be a `const`, so build it once and keep it.

A `Sentence` can be kept and rendered many times. Your functions may use ports, and their failures
are passed on. `text` is given raw text, so it has to do any escaping that your output needs, as
`Html` does by itself. Number formats, and giving `fr`'s translation to `fr-CA`, are left to you.

**A value is inserted byte for byte, with nothing put around it.** So one that has a direction
control, such as U+202E, can change the direction of the text after it. Guarding against that is
left to you.

## What's proved

These rules start from the tags, plurals and text that were parsed from a translation. That they're
parsed correctly is mostly only tested. A *reading* is a translation with one form taken from each
plural, or the whole of it if it has none.

- A declaration has just the names that you gave it, each with its own rules and element. It's
  refused only for an invalid or repeated name, or an undeclared one in `may_hold`, and the error
  has a name that's at fault in that way.
- `check` accepts a translation that it can parse if, and only if, all of these hold:
  - It has only declared parts, each written as its own kind. Its tags pair up, and none across a
    form's edge.
  - If it has plurals, a rule was found for its language, and each has `other` and that rule's forms.
  - Every reading has every required part, and nothing in it repeats or nests unless that was allowed.
  - Every reading has visible text, a value, a count or an object, and so does each use of a required
    wrapper in it.
  - In every reading, each use of a wrapper that needs words holds a visible letter or digit of its text.
- If `check` rejects a translation that it could parse, the `problem` is real, and any `position` is
  that of a tag, plural or form that has it. If wrappers are still open at the end, it's the
  innermost one's opening tag.
- `choose` returns the translation in the first language that `check` accepts, and fails only if
  there is none. It reports every rejection on the way, once and in order, and its failure has them
  all.
- A language gets the most specific rule that you gave for it, and a built-in one only if you gave
  none.
- Whatever the numbers are, `render` shows each plural's matching `=` form, or else the one that the
  rule picks, or else `other`, and nothing from the rest. What it shows keeps all the rules above, so
  no number makes a required link vanish.
- `render` builds each wrapper and object in that reading once, from the element that was declared
  for its name, and builds no others, whatever the values are.
- Without single spacing, the output has that reading's order, nesting and text, with nothing lost or
  added. With it, only the spacing in the translation's own text can differ.
- Each value and count is shown as text, byte for byte. A wrapper that needs words has them, whatever
  values you give.
- Single spacing turns each run into one space, at the first place that's inside the fewest wrappers.
  It adds none at an end of the sentence, or beside a value's own spacing. Only that choice of place
  is proved. Finding the runs, dropping them and writing the spaces are only tested.
- `render` fails only if a declared value or count isn't given, a name is given twice, or a declared
  count is negative, and the error says which.
- If you declare no count, every translation with a plural is rejected, and the others are judged
  and rendered whole.
- `check`, `choose` and `render` always end, and never panic. That includes parsing a translation,
  but not running out of memory.

The proofs don't cover your own code. They use `Int` elements, the built-in plural rules, and
stand-ins for your functions that never fail, which are in proved.stet. So plurals that use a `pick` of
your own are only tested.

## What's only tested

- How tags, plurals and escapes are parsed, which count a `#` stands for, and the reason and position
  for a mistake in them. Outside plurals and inside one form, the parser is compared with a plain
  model on about 200,000 short strings. It's proved that forms nest properly, with no label twice, and
  that the step that reads one piece gets its text, or the start of its tag or plural, right. That
  step is also proved to read an escaped sign as text, whatever invisible characters follow the
  backslash, and to leave no unescaped `#` or `＃` in a form's text. That each escape starts a new
  piece, and that the pieces are all kept, in order, is only tested.
- Where a form's label starts, and how a position is counted in lines and columns.
- Which built-in rule a language gets, and the forms that it needs and picks. Each language is
  compared with a plain model on about 20,000 numbers.
- Which characters are visible, which are letters or digits, which can be in a name, and that
  invisible ones in a tag are ignored. Every character is tried in a link, both with and without
  `needs_words`, and every letter, digit and sign in a name.
- Which problem is reported when there are several, which form is named when several lack a part,
  and the words of each message.
- The defaults for `occurs`, `may_hold`, `needs_words` and `single_spaced`, that `text` is given whole
  runs of text and never an empty one, and that your functions' failures are passed on.
- That a single-spaced sentence's output has just the right spaces. About 400,000 short translations
  are checked with and without it, and those that are accepted are compared with a plain model.
- The whole path from a translation to its output, which is compared with a plain model on 10,000
  random translations. Another 30,000, most with plurals, have their verdict, reason, position and
  output compared with a model that checks each reading by itself.
- That a translation with 200,000 tags, 100,000 plurals, or 100,000 levels of either, is handled in
  good time, as is single spacing for 200,000 runs. That leaves out your own functions. Those above
  copy the HTML at each level, so they're slow on deep nesting, which needs a wrapper that may hold
  itself.
- That a program that uses the package can be released. test/callers.sh proves, releases and runs new
  projects that have the examples above, and others with other elements, functions and plural rules.
