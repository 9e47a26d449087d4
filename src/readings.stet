// Defines the readings of a translation that has plurals. Like validity.stet, it's never run.
// A "block" is a plural or a form, and `end` is always a number of tokens from the start.

import ./syntax { Token }

// The index of each block that's still open after the tokens, with the innermost last.
pub spec fn open_blocks(tokens: [Token]) -> [Int] {
  claim every start in result { 0 <= start < tokens.size }

  last = tokens.last() else return []
  starts = open_blocks(tokens[..tokens.size - 1])
  match last {
    :plural(_) | :form(_) => starts + [tokens.size - 1]
    :form_end(_) | :plural_end(_) => starts[..max(starts.size - 1, 0)]
    :text(_) | :tag(_) | :number(_) => starts
  }
}

// A plural holds nothing but forms, and each index in a token is that of the block that it's in.
pub spec fn fits_after(before: [Token], token: Token) -> Bool {
  start = open_blocks(before).last() else -1
  is_in_plural = start >= 0 and before[start] is :plural(_)
  match token {
    :form(form) => is_in_plural and form.plural == start
    :plural_end(plural) => is_in_plural and plural == start
    :form_end(form) => not is_in_plural and form == start
    :text(_) | :tag(_) | :number(_) | :plural(_) => not is_in_plural
  }
}

pub spec fn all_fit(tokens: [Token]) -> Bool {
  last = tokens.last() else return true
  before = tokens[..tokens.size - 1]
  all_fit(before) and fits_after(before, last)
}

pub spec fn is_nested(tokens: [Token]) -> Bool {
  opaque
  all_fit(tokens) and open_blocks(tokens).size == 0
}

pub spec fn has_distinct_labels(tokens: [Token]) -> Bool {
  every at, token in tokens {
    if token is :form(form) { not has_form(tokens[..at], form.plural, form.label.bytes) }
  }
}

pub spec fn has_form(tokens: [Token], plural: Int, label: [u8]) -> Bool {
  any token in tokens {
    token is :form(form) and form.plural == plural and form.label.bytes == label
  }
}

// The index of the innermost open block, or -1 if there is none.
pub spec fn innermost(tokens: [Token], end: Int) -> Int {
  opaque

  claim -1 <= result < tokens.size and (result < end or result == -1)

  if not 0 <= end <= tokens.size { return -1 }
  open_blocks(tokens[..end]).last() else -1
}
