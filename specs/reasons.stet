// Defines when the reason that's given for a rejection is true. Like validity.stet, it's never run.

import ../src/languages { PluralRule }
import ../src/problem { Fault, Problem }
import ../src/rules { Rules }
import ../src/tokens { Token }
import ./readings { all_readings, can_be }
import ./validity

// Whether the translation has this problem, and has it at the token that the fault points to.
pub spec fn is_true(fault: Fault, tokens: [Token], rules: Rules) -> Bool {
  offset = fault.offset else return is_true_of_whole(fault.problem, tokens, rules)
  any at in 0..tokens.size {
    offset_of(tokens[at]) == offset and is_true_at(fault.problem, tokens, at, rules)
  }
}

pub spec fn offset_of(token: Token) -> Size? {
  match token {
    :tag(tag) => tag.offset
    :plural(count) | :number(count) => count.offset
    :form(form) => form.offset
    else => none
  }
}

pub spec fn is_true_at(problem: Problem, tokens: [Token], at: Int, rules: Rules) -> Bool {
  token = tokens.get(at) else return false
  match token {
    :plural(count) | :number(count) => match problem {
      :undeclared(name) => count.name.value == name and not rules.has(name)
      :wrong_form(name, kind) =>
        count.name.value == name and rules.get(name)?.kind == kind and kind is not :count
      else => false
    }
    :form(form) => problem is :missing_from_form(name, kind, label)
      and form.label == label
      and validity.is_required(rules, name)
      and rules[name].kind == kind
      and is_missing_from_form(name, tokens, at)
    else => is_true_of_tag(problem, tokens, at, rules)
  }
}

// The translation has the part, but one of its readings doesn't, and nor does this form.
pub spec fn is_missing_from_form(name: Str, tokens: [Token], start: Int) -> Bool {
  opaque
  validity.use_count(tokens, name) > 0
    and all_readings(tokens).any(reading => validity.use_count(reading, name) == 0)
    and any end, token in tokens {
      token is :form_end(ended)
        and ended == start
        and start < end
        and validity.use_count(tokens[start..end], name) == 0
    }
}

// The problems that depend on the language, whose rule is `plural_rule`.
pub spec fn is_true_of_language(
  fault: Fault,
  tokens: [Token],
  language: Str,
  plural_rule: PluralRule?,
) -> Bool {
  any at in 0..tokens.size {
    offset_of(tokens[at]) == fault.offset
      and is_true_of_plural(fault.problem, tokens, at, language, plural_rule)
  }
}

pub spec fn is_true_of_plural(
  problem: Problem,
  tokens: [Token],
  at: Int,
  language: Str,
  plural_rule: PluralRule?,
) -> Bool {
  some(:plural(count)) = tokens.get(at) else return false
  rule = plural_rule else return problem is :no_plural_rule(named) and named == language
  :needs_form(name, form) = problem else return false
  count.name.value == name and readings.lacks_form(tokens, at, form, rule)
}

pub spec fn is_true_of_whole(problem: Problem, tokens: [Token], rules: Rules) -> Bool {
  match problem {
    :blank => validity.is_blank(tokens)
    :sometimes_blank => not validity.is_blank(tokens)
      and any reading in all_readings(tokens) { validity.is_blank(reading) }
    :missing(name, kind) => validity.is_required(rules, name)
      and rules[name].kind == kind
      and validity.use_count(tokens, name) == 0
    else => false
  }
}

pub spec fn is_true_of_tag(problem: Problem, tokens: [Token], at: Int, rules: Rules) -> Bool {
  token = tokens.get(at) else return false
  :tag(tag) = token else return false
  before = tokens[..at]
  match problem {
    :undeclared(name) => tag.name == name and not rules.has(name)
    :wrong_form(name, kind) => tag.name == name
      and rules.get(name)?.kind == kind
      and not validity.is_written_as(kind, tag.shape)
    :never_closed(name) => tag.shape is :close
      and tag.name != name
      and validity.open_after(before) is some(open)
      and open.last() == name
      and open.has(tag.name)
    :open_at_end(name) => validity.is_tag(token, :open, name)
      and validity.open_after(tokens) is not none
      and validity.open_starts(tokens).last() == at
    :never_opened(name) => validity.is_tag(token, :close, name)
      and validity.open_after(before) is some(open)
      and not open.has(name)
    :crosses_form(name) => tag.name == name and match tag.shape {
      :close => readings.crosses_edge(tokens, at) and readings.open_wrappers(tokens, at).has(name)
      :open => any end, later in tokens {
        later is :form_end(_) | :plural_end(_)
          and readings.crosses_edge(tokens, end)
          and validity.open_starts(tokens[..end]).last() == at
      }
      else => false
    }
    :empty(name) => tag.name == name and can_be(:empty, tokens, at, rules)
    :wordless(name) => tag.name == name and can_be(:wordless, tokens, at, rules)
    :repeated(name) => tag.name == name and can_be(:repeated, tokens, at, rules)
    :not_allowed_inside(inner, outer) => tag.name == inner
      and tag.shape is :open | :object
      and validity.depth_after(before, outer) > 0
      and rules.get(outer) is some(rule)
      and not rule.may_hold.has(inner)
    else => false
  }
}
