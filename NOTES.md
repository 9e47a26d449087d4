# Notes

## Open questions
- Does `<terms></terms>` omit the link? We say that it does, since nobody could click it. But a
  value or an object always counts as content, so `<profile>{name}</profile>` is accepted, and is
  rendered even if the name turns out to be blank. Otherwise a user's name could stop a page.
  The price is a required link with nothing to click, and no report. That goes for a link around
  only a line break too. The alternative is a rule by which a wrapper needs words of its own.
- Is a language with no translation a rejection? We say that it isn't, and skip it with no report,
  since that's routine for a regional language such as fr-CA. So a misspelled language falls back
  unnoticed. The alternative is to report it.
- Should more near misses of a tag be rejected? `<0/`, `<0 alt="x"/>`, `<_icon/`, `< icon>` and a
  tag in fullwidth brackets are text, so if the part is optional, a reader sees them and nobody is
  told. Rejecting them would make translators escape prose such as `<3`, `<0.5` and `<_<`.
- Should a wrapper that's still open at the end have a position? `<b>a</b> <b>c` gets just
  "expected </b>". The alternative is to point at its opening tag.
- Should a value be kept from changing the direction of the text around it? We insert it byte for
  byte, so a name that ends in U+202E can reverse the rest of the sentence. The alternative is to
  put Unicode's isolates around each value, which would then be in every output.

## Rules that must always hold
1. A translation never brings in an element that I didn't declare.
2. A value that I insert is shown as the text that it is, even if it looks like a tag.
3. A translation that leaves out a required link is rejected whole, and I'm told why.
4. Nothing nests or repeats unless I allowed it.
5. A translation that keeps my rules is accepted, in whatever order it puts the parts, and is
   rendered in that order with nothing lost.
6. A reader gets the first of their languages that has a usable translation.
7. No translation, however broken, crashes or hangs my program.

## Other rules
- Spaces inside a tag or braces don't matter, except that an opening tag's name has to touch its
  `<`. So `a < b > c` and `<< oui >>` are text.
- A `<` that begins no tag is text, unless a letter or a slash comes straight after it.
- Invisible characters, such as direction marks and soft hyphens, are ignored in deciding what's a
  tag or a value and what its name is. In text they're kept. A declared name can't have any.
- A brace that's no part of a `{name}` is an error, unless it's escaped.
- A backslash that isn't before one of `< > { } \` is text.
- A value whose name wasn't declared is ignored, so several sentences can share one list of values.
  A name that's given twice is refused.
- A blank translation is rejected even if every part is optional, since catalogs use one to mean
  "not translated yet". Spaces, control characters, symbols that draw nothing and zero-width
  characters, even accents, are all blank.
- Every use of a required wrapper needs content. An optional one may be empty, and is still built.
- Only a translation's first problem is reported. They're looked for in this order: syntax, names,
  pairing, content, counts and nesting. A blank translation comes before an empty wrapper, and a
  repeated part before a missing one. If several wrappers refuse a part, the outermost is named.
- A rejection's position is where the tag or sign at fault starts. That's the second use of a
  repeated part, the inner part in bad nesting, and the closing tag of an empty or mismatched
  wrapper. A blank translation, a missing part and a wrapper still open at the end have none.
- Languages are tried exactly as they're listed, so one that's listed twice is tried twice.
