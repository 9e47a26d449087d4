// Checks that each plural has the forms that its language needs, and picks the one for a number.

import ./languages { Category, PluralRule, PluralRules, plural_rule }
import ./problem { Fault }
import ./readings { has_form }
import ./reasons
import ./syntax { Token, form_at }

// Each form's label, with the index of its plural's token.
type Labels = Set<(Size, Text)>

spec fn lists_labels(labels: Labels, tokens: [Token]) -> Bool {
  every plural: Size {
    every label: Text {
      labels.has((plural, label)) == has_form(tokens, plural, label.bytes)
    }
  }
}

fn labels_in(tokens: [Token]) -> Labels {
  claim lists_labels(result, tokens)

  var labels: Labels = Set()
  for at, token in tokens {
    invariant lists_labels(labels, tokens[..at])

    if token is :form(form) { labels.add((form.plural, form.label)) }
  }

  labels
}

// Returns the rule for the translation's plurals, if it has any.
pub fn check_forms(tokens: [Token], language: Str, own: PluralRules) -> PluralRule? fails Fault {
  spec known = plural_rule(language, own)

  claim succeeds == readings.has_needed_forms(tokens, known)
  claim if succeeds {
    identical(result, if readings.has_plural(tokens) { known } else { none })
  }

  claim if fails fault { reasons.is_true_of_language(fault, tokens, language, known) }

  some(:plural(first)) = tokens.first_where(token => token is :plural(_)) else return none
  rule = plural_rule(language, own) else fail first.fault(:no_plural_rule(language))
  labels = labels_in(tokens)
  for at, token in tokens {
    invariant every done in 0..at {
      if tokens[done] is :plural(_) {
        every form: Category { not readings.lacks_form(tokens, done, form, rule) }
      }
    }

    :plural(count) = token else continue
    for form in Category.all {
      if (form is :other or rule.forms.has(form)) and not labels.has((at, form.name)) {
        fail count.fault(:needs_form(count.name.value, form))
      }
    }
  }

  rule
}

// Returns the tokens with each plural replaced by the form for its number.
//
// It goes backward, since the end of a form leads to its start, and a form to its plural's start.
pub fn reading_for(tokens: [Token], rule: PluralRule, numbers: Map<Text, Int>) -> List<Token> {
  labels = labels_in(tokens)
  var reading = List<Token>(), at = tokens.size
  while at > 0 {
    at -= 1
    match tokens[at] {
      :text(_) | :tag(_) | :number(_) => reading.push(tokens[at])
      :form_end(start) => if not is_picked(tokens, start, labels, rule, numbers) { at = start }
      :form(form) => at = form.plural
      :plural(_) | :plural_end(_) => {}
    }
  }

  reading.reverse()
  reading
}

fn is_picked(
  tokens: [Token],
  start: Size,
  labels: Labels,
  rule: PluralRule,
  numbers: Map<Text, Int>,
) -> Bool {
  form = form_at(tokens, start)
  :plural(count) = tokens[form.plural] else panic("a form leads to its plural")
  number = numbers.get(count.name.value) else panic("each declared count has a number")
  exact = "={number}"
  if labels.has((form.plural, exact)) { return form.label == exact }
  usual = rule.pick(number).name
  form.label == if labels.has((form.plural, usual)) { usual } else { "other" }
}
