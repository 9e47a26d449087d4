# Notes

## Rules that must always hold
1. A translation never brings in an element that I didn't declare.
2. A value that I insert is shown as the text that it is, even if it looks like a tag.
3. A translation that leaves out a required link is rejected whole, and I'm told why.
4. Nothing nests or repeats unless I allowed it.
5. A translation that keeps my rules is accepted, in whatever order it puts the parts, and is
   rendered in that order with nothing lost, apart from the spacing that single spacing drops.
6. A reader gets the first of their languages that has a usable translation.
7. No translation, however broken, crashes or hangs my program.
8. A wrapper that I said needs words never reaches a reader without any, whatever values I give.
9. A wrapper needs words only if I said so. Saying so changes nothing about how it's rendered.
10. A rejection's reason is true of the translation, and its position is that of the tag, plural
    or label at fault.
11. Whatever numbers I give, an accepted translation shows the right form of each plural, and what
    the reader gets keeps all of my rules. No number makes a required link vanish.
12. If I declare no count, plurals change nothing about which translations are accepted, or how
    they're rendered.
13. Single spacing changes only spacing. Every other character and every element is there as it
    would be without it, in the same order and nesting.
14. A sentence that I haven't declared as single-spaced has all of its spacing as it was written.
15. Single spacing changes nothing about which translations are accepted, or a rejection's reason
    and position.
16. A program that uses the package as README.md shows can be released, with no proofs of its own.
17. An escaped sign is shown as that sign, whatever invisible characters follow its backslash.
18. A plural goes by the most specific rule that I gave for its language.

## Other rules
- Spaces inside a tag or braces don't matter, except that an opening tag's name has to touch its
  `<`. So `a < b > c` and `<< oui >>` are text.
- A `<` that begins no tag is text, unless a letter or a slash comes straight after it. So near
  misses such as `<0/`, `<0 alt="x"/>`, `<_icon/`, `< icon>` and a tag in fullwidth brackets are text.
- Invisible characters, such as direction marks and soft hyphens, are ignored in deciding what's a
  tag or a value and what its name is. In text they're kept. A declared name can't have any.
- A brace that's no part of a `{name}` or a plural is an error, unless it's escaped.
- A backslash that isn't before one of `< > { } \`, or before `#` or `＃` in a form, is text.
  Invisible characters may come between, but a space may not, so `\ <icon/>` has a real icon.
- Outside its forms, a plural ignores invisible characters, and spaces too, even after an `=`.
- The number in a label has the digits 0 to 9, any number of them, and no sign. Leading zeros are
  dropped, so `=01` is the label `=1`.
- A mistake in a plural's syntax is reported where a label or the last `}` should be, or at the
  plural's `{` if it comes before the forms. A plural with no forms is reported as lacking the first
  that it needs.
- A translation that stops in a label, or between it and its `{`, is reported at that label. One that
  stops anywhere else inside plurals is reported at the innermost one's `{`, unless what's cut short
  is a mistake of its own, as `<b` is.
- In finding a language's plural rule, capitals matter, and an underscore isn't a hyphen.
- If my rule picks a form that I didn't list, a plural that has it shows it, and others show `other`.
- A value or a count whose name wasn't declared as one is ignored, even a negative count, so several
  sentences can share one list. A name that's given twice is refused, even once as each.
- A value is inserted byte for byte, with nothing put around it, even if it has a direction control.
- Single spacing keeps the spacing in a value or a count's text, even at an end of the sentence. A run
  that has some is left with just that, so `{title} Lee` with the title `Dr ` has one space.
- A blank translation is rejected even if every part is optional, since catalogs use one to mean
  "not translated yet". Spaces, control characters, symbols that draw nothing and zero-width
  characters, even accents, are all blank.
- An empty required link counts as left out, so every use of a required wrapper needs visible text,
  a value or an object. An optional one may be empty unless it needs words, and is still built.
- Every use of a wrapper that needs words, required or optional, has to hold a visible letter or
  digit in the translation's own text, at any depth. Values, objects, the names in tags, punctuation
  and symbols don't count.
- Letters and digits are Unicode's letters and decimal digits, in words as in names. So `規` and `٣`
  count, and other numerals, such as `²`, `①`, `Ⅳ` and `፩`, don't.
- Only a translation's first problem is reported. They're looked for in this order: syntax, names,
  plural rules and forms, pairing, content, how often parts occur, and nesting. A repeated part comes
  before a missing one, and missing ones come in the order that I declared them, whether all readings
  lack them or only some. If several wrappers refuse a part, the outermost is named. If several
  plurals lack a form, it's the one that starts first.
- In choosing the label to report for a missing part, a form has the part if it's written anywhere
  inside it, even in just one form of an inner plural.
- Of the problems with content, a blank translation comes first, and then the first closing tag of a
  wrapper that's required but empty, or lacks the words that it needs. One that's both is reported
  as empty, even if that's on different readings. "Blank in some of its forms" means not in all.
- A rejection's position is where the tag or sign at fault starts. That's the second use of a
  repeated part, the inner part in bad nesting, and the closing tag of an empty, wordless or
  mismatched wrapper. A blank translation and a missing part have none.
- If wrappers are still open at the end, the innermost one's opening tag gets "<b> is never closed".
  A closing tag that comes too early gets "expected </b>".
- "<b> has to open and close in the same form" goes to the innermost opening tag that's still open
  when its form ends, or to a closing tag whose wrapper was opened outside its form. But that closing
  tag gets "expected </i>" if an `<i>` of its own form is still open.
- Languages are tried exactly as they're listed, so one that's listed twice is tried twice.
- A language with no translation is skipped with no report, even if its name is misspelled.
