// Defines when the reason that's given for a rejection is true. Like validity.stet, it's never run.

import ./checks { Rules }
import ./problem { Fault, Problem }
import ./syntax { Token }
import ./validity

// Whether the translation has this problem, and has it at the tag that the fault points to.
pub spec fn is_true(fault: Fault, tokens: [Token], rules: Rules) -> Bool {
  offset = fault.offset else return is_true_of_whole(fault.problem, tokens, rules)
  any at in 0..tokens.size {
    tokens[at] is :tag(tag)
      and tag.offset == offset
      and is_true_of_tag(fault.problem, tokens, at, rules)
  }
}

pub spec fn is_true_of_whole(problem: Problem, tokens: [Token], rules: Rules) -> Bool {
  match problem {
    :blank => validity.is_blank(tokens)
    :missing(name, kind) => validity.is_required(rules, name)
      and rules[name].kind == kind
      and validity.use_count(tokens, name) == 0
    else => false
  }
}

pub spec fn is_true_of_tag(problem: Problem, tokens: [Token], at: Int, rules: Rules) -> Bool {
  token = tokens.get(at) else return false
  :tag(tag) = token else return false
  before = tokens[..at]
  match problem {
    :undeclared(name) => tag.name == name and not rules.has(name)
    :wrong_form(name, kind) => tag.name == name
      and rules.get(name)?.kind == kind
      and not validity.is_written_as(kind, tag.form)
    :never_closed(name) => tag.form is :close
      and tag.name != name
      and validity.open_after(before) is some(open)
      and open.last() == name
      and open.has(tag.name)
    :open_at_end(name) => validity.is_tag(token, :open, name)
      and validity.open_after(tokens) is not none
      and validity.open_starts(tokens).last() == at
    :never_opened(name) => validity.is_tag(token, :close, name)
      and validity.open_after(before) is some(open)
      and not open.has(name)
    :empty(name) => tag.name == name and validity.closes_empty(before, token, rules)
    :wordless(name) => tag.name == name and validity.closes_wordless(before, token, rules)
    :repeated(name) => tag.name == name
      and tag.form is not :close
      and rules.get(name)?.occurs is some(:once | :at_most_once)
      and validity.use_count(before, name) == 1
    :not_allowed_inside(inner, outer) => tag.name == inner
      and tag.form is :open | :object
      and validity.depth_after(before, outer) > 0
      and rules.get(outer) is some(rule)
      and not rule.may_hold.has(inner)
    else => false
  }
}
