# Reviews

## 2027-01-08, after single spacing

**No bug found.** Everything was tried from a separate program that added the package with `stet add`.

- 120,000 translations built from known trees of wrappers, objects, values and plurals, in seven
  languages, with random rules, and with and without single spacing. Every verdict, and the output of
  the 36,511 that were accepted, matched a model written for this review. Values included empty ones,
  spaced ones and ones that look like tags, and counts went up to the largest Int.
- The same translations cut short, doubled, rotated, or with a character added or lost. None
  panicked, and each position was at a tag, a brace or where a label should be.
- About 85 cases by hand: prose that resembles tags, other formats' placeholders, invisible and
  fullwidth characters, odd labels and language names, and links with almost nothing in them.
- Fifteen long or deep shapes, at 100,000 and 1,000,000 repeats. Time grew about in step with size.
  The slowest, a million levels of wrappers and plurals together, took 8 s, and the rest under 2 s.
- README.md's examples, the demo, an element that can't be copied, and a `text` function that fails.

### For the owner to decide
Each of these follows README.md or NOTES.md, but could hurt a reader, and none is reported. Square
brackets go around what a wrapper holds.

1. **Should single spacing reach inside a value?** This is the open question in NOTES.md. The ticket
   says that each run becomes one space, and that a link shouldn't have a stray underlined one.
   - `Hi {name}.` with the name `Ann`, a line feed and `  Lee` keeps the line feed and both spaces.
   - `<terms>{name}</terms> wrote` with `Ann ` gives `[Ann ]wrote`. The translator's space outside
     the link is dropped, so the only one left is underlined.
   - `{title} {name}` with `Dr ` and ` Lee` has two spaces, and with a title of one space, the
     sentence starts with a space.
2. **Should an invisible character break an escape?** It's ignored inside a tag, but not after a
   backslash, where a translator of Arabic or Hebrew might put a direction mark. In a form, `Box \#1`
   gives `Box #1`, but with U+200E after the backslash, it looks the same and gives `Box \51` for 5.
   Likewise, `\<icon/>` becomes a backslash and the real icon.
3. **Should a near miss of `#` be text?** In ja, `{n, plural, other {＃件}}`, with the fullwidth sign,
   is accepted and shows `＃件` with no number. A count can't be required, so nothing catches it.
4. **Should your rule for `zh-Hant` serve `zh-Hant-TW`?** Only the whole name and the part before the
   first hyphen are tried, so `zh-Hant-TW` gets the built-in rule for `zh`, and can show another form.

You've already chosen to keep these three, and they still happen:
- A required link that doesn't need words can be empty. Single-spaced, `Read <terms> {title} </terms> now`
  with an empty title gives `Read []now`.
- A near miss of an optional part's tag, such as `＜icon/＞`, is shown to the reader as text.
- A value's direction control, such as U+202E, is passed on with nothing around it.
