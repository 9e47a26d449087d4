// Checks that each plural has the forms that its language needs, and picks the one for a number.

import ../proofs/blocks { innermost_after_next }
import ../proofs/picking { can_pick, walk_is_right, walked }
import ../specs/readings { has_form }
import ../specs/reasons
import ./arguments { Numbers }
import ./languages { Category, PluralRule, PluralRules, plural_rule }
import ./problem { Fault }
import ./tokens { Token, form_at }

// Each form's label, with the index of its plural's token.
type Labels = Set<(Size, Text)>

spec fn lists_labels(labels: Labels, tokens: [Token]) -> Bool {
  every plural: Size {
    every label: Text {
      labels.has((plural, label)) == has_form(tokens, plural, label.bytes)
    }
  }
}

fn labels_in(tokens: [Token]) -> Labels {
  claim lists_labels(result, tokens)

  var labels: Labels = Set()
  for at, token in tokens {
    invariant lists_labels(labels, tokens[..at])

    if token is :form(form) { labels.add((form.plural, form.label)) }
  }

  labels
}

// Returns the rule for the translation's plurals, if it has any.
pub fn check_forms(tokens: [Token], language: Str, own: PluralRules) -> PluralRule? fails Fault {
  spec known = plural_rule(language, own)

  claim succeeds == readings.has_needed_forms(tokens, known)
  claim if succeeds {
    identical(result, if readings.has_plural(tokens) { known } else { none })
  }

  claim if fails fault { reasons.is_true_of_language(fault, tokens, language, known) }

  some(:plural(first)) = tokens.first_where(token => token is :plural(_)) else return none
  rule = plural_rule(language, own) else fail first.fault(:no_plural_rule(language))
  labels = labels_in(tokens)
  for at, token in tokens {
    invariant every done in 0..at {
      if tokens[done] is :plural(_) {
        every form: Category { not readings.lacks_form(tokens, done, form, rule) }
      }
    }

    :plural(count) = token else continue
    for form in Category.all {
      if (form is :other or rule.forms.has(form)) and not labels.has((at, form.name)) {
        fail count.fault(:needs_form(count.name.value, form))
      }
    }
  }

  rule
}

// Returns the tokens with each plural replaced by the form for its number.
//
// It goes backward, since the end of a form leads to its start, and a form to its plural's start.
pub fn reading_for(tokens: [Token], rule: PluralRule, numbers: Numbers) -> List<Token> {
  proved require can_pick(tokens, rule)
  proved require every token in tokens {
    if token is :plural(count) { numbers.has(count.name.value) }
  }

  claim never panics
  claim result == readings.shown(tokens, tokens.size, rule, numbers)

  proof walk_is_right(tokens, rule, numbers)
  labels = labels_in(tokens)
  var reading = List<Token>(), at = tokens.size
  while at > 0 {
    invariant walked(tokens, at, rule, numbers) + reading.reversed()
      == walked(tokens, tokens.size, rule, numbers)
    decreases at

    at -= 1
    proof innermost_after_next(tokens, at)
    match tokens[at] {
      :text(_) | :tag(_) | :number(_) => reading.push(tokens[at])
      :form_end(start) => if not is_picked(tokens, start, labels, rule, numbers) { at = start }
      :form(form) => at = form.plural
      :plural(_) | :plural_end(_) => {}
    }
  }

  reading.reverse()
  reading
}

fn is_picked(
  tokens: [Token],
  start: Size,
  labels: Labels,
  rule: PluralRule,
  numbers: Numbers,
) -> Bool {
  proved require lists_labels(labels, tokens)
  claim result == not readings.is_wrong_form(tokens, start, rule, numbers)

  form = form_at(tokens, start)
  :plural(count) = tokens[form.plural] else panic("a form leads to its plural")
  number = numbers.get(count.name.value) else panic("each declared count has a number")
  exact = "={number}"
  if labels.has((form.plural, exact)) { return form.label == exact }
  usual = rule.pick(number).name
  form.label == if labels.has((form.plural, usual)) { usual } else { "other" }
}
