# Reviews

Nothing in the two reviews of 2027-01-08 is still open. The bug is fixed, and the owner has settled
the questions. README.md and NOTES.md say what holds today.

## 2027-01-08, after single spacing

**No bug found.** Everything was tried from a separate program that added the package with `stet add`.

- 120,000 translations built from known trees of wrappers, objects, values and plurals, in seven
  languages, with random rules, and with and without single spacing. Every verdict, and the output of
  the 36,511 that were accepted, matched a model written for this review. Values included empty ones,
  spaced ones and ones that look like tags, and counts went up to the largest Int.
- The same translations cut short, doubled, rotated, or with a character added or lost. None
  panicked, and each position was at a tag, a brace or where a label should be.
- About 85 cases by hand: prose that resembles tags, other formats' placeholders, invisible and
  fullwidth characters, odd labels and language names, and links with almost nothing in them.
- Fifteen long or deep shapes, at 100,000 and 1,000,000 repeats. Time grew about in step with size.
  The slowest, a million levels of wrappers and plurals together, took 8 s, and the rest under 2 s.
- README.md's examples, the demo, an element that can't be copied, and a `text` function that fails.

### For the owner to decide
Each of these follows README.md or NOTES.md, but could hurt a reader, and none is reported. Square
brackets go around what a wrapper holds.

1. **Should single spacing reach inside a value?** This is the open question in NOTES.md. The ticket
   says that each run becomes one space, and that a link shouldn't have a stray underlined one.
   - `Hi {name}.` with the name `Ann`, a line feed and `  Lee` keeps the line feed and both spaces.
   - `<terms>{name}</terms> wrote` with `Ann ` gives `[Ann ]wrote`. The translator's space outside
     the link is dropped, so the only one left is underlined.
   - `{title} {name}` with `Dr ` and ` Lee` has two spaces, and with a title of one space, the
     sentence starts with a space.
2. **Should an invisible character break an escape?** It's ignored inside a tag, but not after a
   backslash, where a translator of Arabic or Hebrew might put a direction mark. In a form, `Box \#1`
   gives `Box #1`, but with U+200E after the backslash, it looks the same and gives `Box \51` for 5.
   Likewise, `\<icon/>` becomes a backslash and the real icon.
3. **Should a near miss of `#` be text?** In ja, `{n, plural, other {＃件}}`, with the fullwidth sign,
   is accepted and shows `＃件` with no number. A count can't be required, so nothing catches it.
4. **Should your rule for `zh-Hant` serve `zh-Hant-TW`?** Only the whole name and the part before the
   first hyphen are tried, so `zh-Hant-TW` gets the built-in rule for `zh`, and can show another form.

You've already chosen to keep these three, and they still happen:
- A required link that doesn't need words can be empty. Single-spaced, `Read <terms> {title} </terms> now`
  with an empty title gives `Read []now`.
- A near miss of an optional part's tag, such as `＜icon/＞`, is shown to the reader as text.
- A value's direction control, such as U+202E, is passed on with nothing around it.

## 2027-01-08, a second look

**One bug found.** No wrong verdict, position or output turned up.

### Bug: a program that uses the package can't be released
- **Input.** Make a project with `stet new app tool`, remove its sample rules and tests, and add the
  package as README.md says. Put README.md's first example in src/main.stet, unchanged, and run
  `stet release`. So little as this does it too:

      import local/sentences { Declaration }

      fn main() {
        Console.print(Declaration<Int>([]).check("en", "Hi").language)
      }

- **The right answer** is a release. SPEC.md asks for a package that other programs import, and
  `stet release` is how they ship. Neither program has a claim or a `must` line of its own.
- **What it did.** README.md's example runs and prints the right text, but no release is built:

      deps/local.sentences/sentences.stet:364: not proved: the proof obligation on
      proofs/tallies.stet:163 isn't proved.
        It couldn't prove `name.size <= 1 << 48` for `:part(name)` (proofs/tallies.stet:163).
      release: FAILED: the claim at deps/local.sentences/sentences.stet:364 isn't proved.

  The short program gets the same for line 210. All seven programs that I tried to release with this
  version failed, and one was a web page. `stet prove` in the caller fails too, even with `--thorough`.
- **The package's own checks don't show it.** `stet release` passes in the package's folder, and so
  does `stet prove deps` in the caller's, after which the caller's release still fails. With today's
  toolchain, a small caller releases with the package as of ea367e8, before plurals, and fails as of
  c1fe03b, after them.
- **Try an own plural rule as well, once that's mended.** A caller whose `pick` had a guard,
  `picks[n % picks.size]`, was also refused at src/plurals.stet:74, since it might divide by zero.
  README.md doesn't say that a rule has to be proved not to panic. Its `turkish` rule added no error.

### What else was tried
- 60,000 calls of `choose`, with repeated and untranslated languages, own plural rules, and damaged
  translations, against a new model that reads the raw text and lists every reading. All 109,844
  reports matched in words, line and column, as did each failure's message and 29,418 outputs.
- Every set of labels in each built-in language, with the numbers 0 to 229. Every character of
  Unicode 14, but for private ones and `< > { } \`, alone in a link, with and without `needs_words`.
- One sentence and one declaration shared by 400,000 calls on several cores, 200 tasks that wait inside
  `text`, a render inside a render, and a sentence's output as another's value.
- A web page that draws the pieces as views, in the simulated browser, with counts above 2^53.
- 200,000 rejected languages, unused values, own rules or counts. None took over about a second.
- About 55 cases by hand: Windows paths, HTML entities, ICU quoting, odd line ends, decomposed
  names, and mistakes in declarations, values and counts.

### For the owner to decide
These follow the rules as they're written, and the first three reach a reader with no report.

1. **Should a `#` that's part of a word be the count?** In a form, for 5, `It&#39;s` shows `It&539;s`,
   `C#` shows `C5`, `#general` shows `5general`, and ICU's quoted `'#'` shows `'5'`.
2. **Should fr use `many` for millions?** With `many {# de fichiers} other {# fichiers}`, 1000000
   shows `1000000 fichiers`. A translator's tool that follows CLDR asks for that form, and it's
   accepted but never shown.
3. **Should an invisible character end a run of spacing?** Single-spaced, a direction mark between
   two spaces leaves both, and a byte order mark before a first line break leaves a leading space.
4. **Where is a translation that stops in a label reported?** NOTES.md says that one that ends inside
   a plural is reported at its `{`, and also that a mistake is reported where a label should be.
   `{n, plural, one {a} oth` gets the second, at column 21. The reason given is true.
5. **Should a `Declaration` be allowed as a `const`?** The compiler refuses one, so a program has to
   build it and pass it around. README.md doesn't say either way.
