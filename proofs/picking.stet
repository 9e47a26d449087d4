// The backward walk in `reading_for` finds just what should be shown, and that's one of the
// readings.

import ../specs/readings {
  all_readings, has_distinct_labels, has_needed_forms, has_plural, innermost, is_hidden, is_nested,
  is_wrong_form, readings_to, shown,
}
import ../src/arguments { Numbers }
import ../src/languages { PluralRule }
import ../src/tokens { Token }
import ./blocks { blocks_around_innermost, innermost_after_next, is_between_forms }

pub spec fn walked(tokens: [Token], end: Int, rule: PluralRule, numbers: Numbers) -> [Token] {
  decreases end

  if not 0 < end <= tokens.size { return [] }
  at = end - 1
  match tokens[at] {
    :text(_) | :tag(_) | :number(_) => walked(tokens, at, rule, numbers) + [tokens[at]]
    :form(form) if form.plural < at => walked(tokens, form.plural, rule, numbers)
    :form_end(start) if start < at and is_wrong_form(tokens, start, rule, numbers) =>
      walked(tokens, start, rule, numbers)
    else => walked(tokens, at, rule, numbers)
  }
}

// Whether a plural's right form starts before `end`.
spec fn is_settled(
  tokens: [Token],
  plural: Int,
  end: Int,
  rule: PluralRule,
  numbers: Numbers,
) -> Bool {
  opaque
  any at, token in tokens {
    at < end
      and token is :form(form)
      and form.plural == plural
      and not is_wrong_form(tokens, at, rule, numbers)
  }
}

proof fn inner_tokens_stay_inside(tokens: [Token], inside: Int, end: Int) {
  require is_nested(tokens) and innermost(tokens, end) < inside < end <= tokens.size
  decreases end
  claim if tokens[inside] is :form(form) { form.plural >= innermost(tokens, end) }
  claim if tokens[inside] is :plural_end(plural) { plural > innermost(tokens, end) }

  at = end - 1
  start = innermost(tokens, at)
  innermost_after_next(tokens, at)
  if start < inside < at { inner_tokens_stay_inside(tokens, inside, at) }
  if inside < start { inner_tokens_stay_inside(tokens, inside, start) }
}

proof fn has_right_form(tokens: [Token], plural: Int, rule: PluralRule, numbers: Numbers) {
  require has_needed_forms(tokens, rule) and tokens.get(plural) is some(:plural(_))
  claim is_settled(tokens, plural, tokens.size, rule, numbers)
}

// Each plural has just one right form.
proof fn settled_once(tokens: [Token], at: Int, rule: PluralRule, numbers: Numbers) {
  require can_pick(tokens, rule) and 0 <= at < tokens.size
  claim match tokens[at] {
    :plural(_) => not is_settled(tokens, at, at + 1, rule, numbers)
    :form(form) => is_wrong_form(tokens, at, rule, numbers)
      or not is_settled(tokens, form.plural, at, rule, numbers)
    :form_end(start) => is_settled(tokens, innermost(tokens, start), at + 1, rule, numbers)
      == (is_settled(tokens, innermost(tokens, start), start, rule, numbers)
        or not is_wrong_form(tokens, start, rule, numbers))
    :plural_end(plural) => is_settled(tokens, plural, at, rule, numbers)
    else => true
  }

  innermost_after_next(tokens, at)
  if tokens[at] is :plural(_) {
    prove every other in 0..at {
      if tokens[other] is :form(form) { form.plural < at }
    } by {
      innermost_after_next(tokens, other)
    }
  }

  if tokens[at] is :form_end(start) {
    prove every other in start + 1..at {
      if tokens[other] is :form(form) { form.plural >= start }
    } by {
      inner_tokens_stay_inside(tokens, other, at)
    }
  }

  if tokens[at] is :plural_end(plural) {
    has_right_form(tokens, plural, rule, numbers)
    prove every other in at + 1..tokens.size {
      if tokens[other] is :form(form) { form.plural != plural }
    } by {
      innermost_after_next(tokens, other)
      if innermost(tokens, other) < at { inner_tokens_stay_inside(tokens, at, other) }
    }
  }
}

pub spec fn can_pick(tokens: [Token], rule: PluralRule) -> Bool {
  opaque

  claim if result { is_nested(tokens) }

  is_nested(tokens) and has_distinct_labels(tokens) and has_needed_forms(tokens, rule)
}

proof fn hidden_by_innermost(tokens: [Token], end: Int, rule: PluralRule, numbers: Numbers) {
  require 0 <= end <= tokens.size

  spec start = innermost(tokens, end)

  claim is_hidden(tokens, end, rule, numbers)
    == (start >= 0
      and (is_wrong_form(tokens, start, rule, numbers) or is_hidden(tokens, start, rule, numbers)))

  blocks_around_innermost(tokens, end)
}

// Whether nothing in the innermost open block has been shown yet, nor could have been.
spec fn is_waiting(tokens: [Token], end: Int, rule: PluralRule, numbers: Numbers) -> Bool {
  is_hidden(tokens, end, rule, numbers)
    or (is_between_forms(tokens, end)
      and not is_settled(tokens, innermost(tokens, end), end, rule, numbers))
}

proof fn walk_is_right_so_far(tokens: [Token], end: Int, rule: PluralRule, numbers: Numbers) {
  require can_pick(tokens, rule) and 0 <= end <= tokens.size
  decreases end

  spec so_far = shown(tokens, end, rule, numbers)

  claim if is_waiting(tokens, end, rule, numbers) {
    so_far == shown(tokens, innermost(tokens, end), rule, numbers)
  } else {
    so_far == walked(tokens, end, rule, numbers) and readings_to(tokens, end).has(so_far)
  }

  if end == 0 { return }
  at = end - 1
  innermost_after_next(tokens, at)
  settled_once(tokens, at, rule, numbers)
  hidden_by_innermost(tokens, at, rule, numbers)
  walk_is_right_so_far(tokens, at, rule, numbers)
  start = innermost(tokens, at)
  if start >= 0 {
    walk_is_right_so_far(tokens, start, rule, numbers)
    if tokens[start] is :form(form) { settled_once(tokens, form.plural, rule, numbers) }
  }
}

pub proof fn walk_is_right(tokens: [Token], rule: PluralRule, numbers: Numbers) {
  require can_pick(tokens, rule)
  claim walked(tokens, tokens.size, rule, numbers) == shown(tokens, tokens.size, rule, numbers)
  claim all_readings(tokens).has(shown(tokens, tokens.size, rule, numbers))

  walk_is_right_so_far(tokens, tokens.size, rule, numbers)
}

pub proof fn only_reading_without_plurals(tokens: [Token], end: Int) {
  require is_nested(tokens) and not has_plural(tokens) and 0 <= end <= tokens.size
  decreases end
  claim innermost(tokens, end) == -1 and readings_to(tokens, end) == [tokens[..end]]

  if end > 0 {
    innermost_after_next(tokens, end - 1)
    only_reading_without_plurals(tokens, end - 1)
  }
}
