// Defines what it means for a translation to keep its rules. The checks are proved against these
// definitions, which are never run.

import ./checks { Rules }
import ./problem { Kind }
import ./syntax { Form, Token }

pub spec fn is_written_as(kind: Kind, form: Form) -> Bool {
  match kind {
    :wrapper => form is :open | :close
    :object => form is :object
    :value => form is :value
  }
}

pub spec fn is_declared(token: Token, rules: Rules) -> Bool {
  :tag(tag) = token else return true
  rules.get(tag.name) is some(rule) and is_written_as(rule.kind, tag.form)
}

pub spec fn has_only_declared(tokens: [Token], rules: Rules) -> Bool {
  every token in tokens { is_declared(token, rules) }
}

pub spec fn use_count(tokens: [Token], name: Str) -> Int {
  tokens.count(token => token is :tag(tag) and tag.name == name and tag.form is not :close)
}

pub spec fn has_all_required(tokens: [Token], rules: Rules) -> Bool {
  every name, rule in rules {
    if rule.occurs is :once | :at_least_once { use_count(tokens, name) >= 1 }
  }
}

pub spec fn repeats_as_allowed(tokens: [Token], rules: Rules) -> Bool {
  every name, rule in rules {
    if rule.occurs is :once | :at_most_once { use_count(tokens, name) <= 1 }
  }
}

// How many wrappers of this name are still open after the tokens.
pub spec fn depth_after(tokens: [Token], name: Str) -> Int {
  tokens.count(token => token is :tag(tag) and tag.name == name and tag.form is :open)
    - tokens.count(token => token is :tag(tag) and tag.name == name and tag.form is :close)
}

pub spec fn may_follow(before: [Token], token: Token, rules: Rules) -> Bool {
  :tag(tag) = token else return true
  every outer, rule in rules {
    if tag.form is :open | :object and depth_after(before, outer) > 0 {
      rule.may_hold.has(tag.name)
    }
  }
}

pub spec fn nests_as_allowed(tokens: [Token], rules: Rules) -> Bool {
  every at in 0..tokens.size { may_follow(tokens[..at], tokens[at], rules) }
}

// The wrappers that are open after the tokens, or none if a closing tag didn't match.
pub spec fn open_after(tokens: [Token]) -> [Text]? {
  last = tokens.last() else return []
  open = try open_after(tokens[..tokens.size - 1])
  :tag(tag) = last else return open
  match tag.form {
    :open => open + [tag.name]
    :close => if open.last() == tag.name { open[..open.size - 1] } else { none }
    :object | :value => open
  }
}

pub spec fn is_paired(tokens: [Token]) -> Bool {
  open_after(tokens) is some(open) and open.size == 0
}

pub proof fn mismatch_is_final(tokens: [Token], at: Int) {
  require 0 <= at <= tokens.size
  claim if open_after(tokens[..at]) is none { open_after(tokens) is none }

  if at < tokens.size { mismatch_is_final(tokens[..tokens.size - 1], at) }
}

pub spec fn keeps_rules(tokens: [Token], rules: Rules) -> Bool {
  has_only_declared(tokens, rules)
    and is_paired(tokens)
    and has_all_required(tokens, rules)
    and repeats_as_allowed(tokens, rules)
    and nests_as_allowed(tokens, rules)
}
