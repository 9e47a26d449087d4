# Notes

## Rules that must always hold
1. A translation never brings in an element that I didn't declare.
2. A value that I insert is shown as the text that it is, byte for byte and with nothing put around
   it, even if it looks like a tag or has spacing or a direction control.
3. A translation that leaves out a required link is rejected whole, and I'm told why.
4. Nothing nests or repeats unless I allowed it.
5. A translation that keeps my rules is accepted, in whatever order it puts the parts, and is
   rendered in that order and nesting, with nothing lost. Its spacing changes only if I declared it
   single-spaced, and that changes nothing else: no other character, element, verdict, reason or
   position.
6. A reader gets the first of their languages that has a usable translation.
7. No translation, however broken, crashes or hangs my program.
8. Whatever values and numbers I give, what the reader gets keeps all of my rules. A required link
   never vanishes, and a wrapper that I said needs words is never without any.
9. A rejection's reason is true of the translation, and its position is that of the tag, plural or
   label at fault.
10. Each plural shows the right form for its number, by the most specific rule that I gave for its
    language, or else the built-in one.
11. An escaped sign is shown as that sign, whatever invisible characters follow its backslash.
12. A program that uses the package as README.md shows can be released, with no proofs of its own.

## Other rules

### Syntax
- Spaces inside a tag or braces don't matter, and nor do those in a plural outside its forms, even
  after an `=`. But an opening tag's name has to touch its `<`, so `a < b > c` and `<< oui >>` are text.
- A `<` that begins no tag is text, unless a letter or a slash comes straight after it. So near
  misses such as `<0/`, `<0 alt="x"/>`, `<_icon/`, `< icon>` and a tag in fullwidth brackets are text.
- Invisible characters, such as direction marks and soft hyphens, are ignored in deciding what's a
  tag, a value or a plural, and what its name and labels are. In text they're kept. A declared name
  can't have any.
- A brace that's no part of a `{name}` or a plural is an error, unless it's escaped.
- A backslash that isn't before one of `< > { } \`, or before `#` or `＃` in a form, is text. A space
  may not come between, so `\ <icon/>` has a real icon.
- The number in a label has the digits 0 to 9, any number of them, and no sign. Leading zeros are
  dropped, so `=01` is the label `=1`.

### Content
- A blank translation is rejected even if every part is optional, since catalogs use one to mean
  "not translated yet". Spaces, control characters, symbols that draw nothing and zero-width
  characters, even accents, are all blank.
- An empty required link counts as left out, even if another use of it is filled. An optional
  wrapper may be empty unless it needs words, and is still built.
- Letters and digits are Unicode's letters and decimal digits, in words as in names. So `規` and `٣`
  count, and other numerals, such as `²`, `①`, `Ⅳ` and `፩`, don't.

### Languages, values and counts
- Languages are tried exactly as they're listed, so one that's listed twice is tried twice. One with
  no translation is skipped with no report, even if its name is misspelled.
- In finding a language's plural rule, capitals matter, and an underscore isn't a hyphen.
- If my rule picks a form that I didn't list, a plural that has it shows it, and others show `other`.
- A value or a count whose name wasn't declared as one is ignored, even a negative count, so several
  sentences can share one list. But no name can be given twice, declared or not, even once as each.

### Which problem is reported
- Only a translation's first problem is reported. They're looked for in this order: syntax, names,
  plural rules and forms, pairing, content, repeated parts, missing parts, and nesting.
- If several plurals lack a form, it's the one that starts first. A plural with no forms is reported
  as lacking the first that it needs.
- Of the problems with content, a blank translation comes first, and then the first closing tag of a
  wrapper that's required but empty, or lacks the words that it needs. One that's both is reported
  as empty, even if that's on different readings. "Blank in some of its forms" means not in all.
- Missing parts come in the order that I declared them, whether all readings lack them or only some.
  In choosing the label to report, a form has the part if it's written anywhere inside it, even in
  just one form of an inner plural.
- If several wrappers refuse a part, the outermost is named.

### Where it's reported
- A position is where the tag or sign at fault starts. That's the second use of a repeated part, the
  inner part in bad nesting, and the closing tag of an empty, wordless or mismatched wrapper. A blank
  translation has none, and nor has a part that's missing from every reading.
- A mistake in a plural's syntax is reported where a label or the last `}` should be, or at the
  plural's `{` if it comes before the forms.
- A translation that stops in a label, or between it and its `{`, is reported at that label. One that
  stops anywhere else inside plurals is reported at the innermost one's `{`, unless what's cut short
  is a mistake of its own, as `<b` is.
- If wrappers are still open at the end, the innermost one's opening tag gets "<b> is never closed".
  A closing tag that comes too early gets "expected </b>".
- "<b> has to open and close in the same form" goes to the innermost opening tag that's still open
  when its form ends, or to a closing tag whose wrapper was opened outside its form. But that closing
  tag gets "expected </i>" if an `<i>` of its own form is still open.
