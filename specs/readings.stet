// Defines the readings of a translation that has plurals. Like validity.stet, it's never run.
// A "block" is a plural or a form, and `end` is always a number of tokens from the start.

import ../src/arguments { Numbers }
import ../src/languages { Category, PluralRule }
import ../src/rules { Rules }
import ../src/tokens { Token }
import ./validity

// The index of each block that's still open after the tokens, with the innermost last.
pub spec fn open_blocks(tokens: [Token]) -> [Int] {
  claim every start in result { 0 <= start < tokens.size }

  last = tokens.last() else return []
  starts = open_blocks(tokens[..tokens.size - 1])
  match last {
    :plural(_) | :form(_) => starts + [tokens.size - 1]
    :form_end(_) | :plural_end(_) => starts[..max(starts.size - 1, 0)]
    :text(_) | :tag(_) | :number(_) => starts
  }
}

// A plural holds nothing but forms, and each index in a token is that of the block that it's in.
pub spec fn fits_after(before: [Token], token: Token) -> Bool {
  start = open_blocks(before).last() else -1
  is_in_plural = start >= 0 and before[start] is :plural(_)
  match token {
    :form(form) => is_in_plural and form.plural == start
    :plural_end(plural) => is_in_plural and plural == start
    :form_end(form) => not is_in_plural and form == start
    :text(_) | :tag(_) | :number(_) | :plural(_) => not is_in_plural
  }
}

pub spec fn all_fit(tokens: [Token]) -> Bool {
  last = tokens.last() else return true
  before = tokens[..tokens.size - 1]
  all_fit(before) and fits_after(before, last)
}

pub spec fn is_nested(tokens: [Token]) -> Bool {
  opaque
  all_fit(tokens) and open_blocks(tokens).size == 0
}

pub spec fn has_distinct_labels(tokens: [Token]) -> Bool {
  every at, token in tokens {
    if token is :form(form) { not has_form(tokens[..at], form.plural, form.label.bytes) }
  }
}

pub spec fn has_form(tokens: [Token], plural: Int, label: [u8]) -> Bool {
  any token in tokens {
    token is :form(form) and form.plural == plural and form.label.bytes == label
  }
}

// The index of the innermost open block, or -1 if there is none.
pub spec fn innermost(tokens: [Token], end: Int) -> Int {
  opaque

  claim -1 <= result < tokens.size and (result < end or result == -1)

  if not 0 <= end <= tokens.size { return -1 }
  open_blocks(tokens[..end]).last() else -1
}

pub spec fn is_plain(token: Token) -> Bool { token is :text(_) | :tag(_) | :number(_) }

pub spec fn is_later_form(tokens: [Token], start: Int) -> Bool {
  tokens.get(start) is some(:form(form)) and start != form.plural + 1
}

// Every way to read up to `end`, taking one form from each plural on the way there.
pub spec fn readings_to(tokens: [Token], end: Int) -> [[Token]] {
  opaque

  decreases end
  claim result.size > 0

  if not 0 < end <= tokens.size { return [[]] }
  at = end - 1
  match tokens[at] {
    :text(_) | :tag(_) | :number(_) => readings_to(tokens, at).map(before => before + [tokens[at]])

    // A form follows what came before its plural, and its end adds to the earlier forms' readings.
    :form(form) if form.plural < at => readings_to(tokens, form.plural)
    :form_end(start) if start < at and is_later_form(tokens, start) =>
      readings_to(tokens, start) + readings_to(tokens, at)
    else => readings_to(tokens, at)
  }
}

pub spec fn all_readings(tokens: [Token]) -> [[Token]] { readings_to(tokens, tokens.size) }

pub spec fn open_wrappers(tokens: [Token], end: Int) -> [Text] {
  if not 0 <= end <= tokens.size { return [] }
  validity.open_after(tokens[..end]) else []
}

// Whether this token closes a wrapper from outside its block, or ends a block with one still open.
pub spec fn crosses_edge(tokens: [Token], at: Int) -> Bool {
  token = tokens.get(at) else return false
  start = innermost(tokens, at)
  opened_inside = open_wrappers(tokens, at).size - open_wrappers(tokens, start).size
  match token {
    :tag(tag) => tag.shape is :close and start >= 0 and opened_inside == 0
    :form_end(_) | :plural_end(_) => opened_inside > 0
    else => false
  }
}

pub spec fn pairs_within_forms(tokens: [Token]) -> Bool {
  validity.is_paired(tokens) and every at in 0..tokens.size { not crosses_edge(tokens, at) }
}

pub spec fn has_plural(tokens: [Token]) -> Bool {
  any token in tokens { token is :plural(_) }
}

pub spec fn lacks_form(tokens: [Token], plural: Int, form: Category, rule: PluralRule) -> Bool {
  (form is :other or rule.forms.has(form)) and not has_form(tokens, plural, form.name.bytes)
}

pub spec fn has_needed_forms(tokens: [Token], plural_rule: PluralRule?) -> Bool {
  rule = plural_rule else return not has_plural(tokens)
  every at, token in tokens {
    if token is :plural(_) {
      every form: Category { not lacks_form(tokens, at, form, rule) }
    }
  }
}

pub spec fn all_keep_rules(tokens: [Token], rules: Rules) -> Bool {
  opaque
  every reading in all_readings(tokens) { validity.keeps_rules(reading, rules) }
}

pub spec fn is_usable(tokens: [Token], rules: Rules, plural_rule: PluralRule?) -> Bool {
  validity.has_only_declared(tokens, rules)
    and has_needed_forms(tokens, plural_rule)
    and pairs_within_forms(tokens)
    and all_keep_rules(tokens, rules)
}

// The rules that a tag can break because of what came before it on a reading.
pub spec type Breach = empty | wordless | repeated | nested

pub spec fn is_breach(breach: Breach, before: [Token], token: Token, rules: Rules) -> Bool {
  opaque

  claim if result { token is :tag(_) }

  match breach {
    :empty => validity.closes_empty(before, token, rules)
    :wordless => validity.closes_wordless(before, token, rules)
    :repeated => validity.is_second_use(before, token, rules)
    :nested => not validity.may_follow(before, token, rules)
  }
}

// Whether this token breaks the rule on any reading.
pub spec fn can_be(breach: Breach, tokens: [Token], at: Int, rules: Rules) -> Bool {
  opaque
  token = tokens.get(at) else return false
  any before in readings_to(tokens, at) { is_breach(breach, before, token, rules) }
}

pub spec fn right_label(tokens: [Token], plural: Int, rule: PluralRule, numbers: Numbers) -> [u8] {
  some(:plural(count)) = tokens.get(plural) else return []
  number = numbers.get(count.name.value) else return "other".bytes
  exact = ['='] + signed_decimal(number)
  if has_form(tokens, plural, exact) { return exact }
  usual = rule.pick(number).name.bytes
  if has_form(tokens, plural, usual) { usual } else { "other".bytes }
}

pub spec fn is_wrong_form(tokens: [Token], start: Int, rule: PluralRule, numbers: Numbers) -> Bool {
  opaque

  claim if result { tokens.get(start) is some(:form(_)) }

  some(:form(form)) = tokens.get(start) else return false
  form.label.bytes != right_label(tokens, form.plural, rule, numbers)
}

// The text, tags and #s before `end`, apart from those that are inside a wrong form.
pub spec fn shown(tokens: [Token], end: Int, rule: PluralRule, numbers: Numbers) -> [Token] {
  decreases end

  if not 0 < end <= tokens.size { return [] }
  at = end - 1
  before = shown(tokens, at, rule, numbers)
  if is_plain(tokens[at]) and not is_hidden(tokens, at, rule, numbers) {
    before + [tokens[at]]
  } else {
    before
  }
}

pub spec fn is_hidden(tokens: [Token], at: Int, rule: PluralRule, numbers: Numbers) -> Bool {
  opaque
  0 <= at <= tokens.size
    and any start in open_blocks(tokens[..at]) { is_wrong_form(tokens, start, rule, numbers) }
}
