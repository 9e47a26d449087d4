// Decides whether a translation's tokens keep the rules that the programmer declared.

import ./problem { Fault, Kind }
import ./syntax { Form, Token }

pub data Rule { kind: Kind }

// The rule for each declared name.
pub type Rules = Map<Text, Rule>

table kind_of(form: Form) -> Kind {
  :open or :close => :wrapper
  :object         => :object
  :value          => :value
}

pub fn check_tokens(tokens: [Token], rules: Rules) fails Fault {
  check_names(tokens, rules)
  check_pairs(tokens)
}

fn check_names(tokens: [Token], rules: Rules) fails Fault {
  for token in tokens {
    :tag(tag) = token else continue
    rule = rules.get(tag.name) else fail tag.fault(:undeclared(tag.name))
    if rule.kind != kind_of(tag.form) { fail tag.fault(:wrong_form(tag.name, rule.kind)) }
  }
}

fn check_pairs(tokens: [Token]) fails Fault {
  var open = List<Text>()
  for token in tokens {
    :tag(tag) = token else continue
    if tag.form is :open { open.push(tag.name) }
    if tag.form is :close {
      innermost = open.pop() else fail tag.fault(:never_opened(tag.name))
      if innermost == tag.name { continue }
      if open.has(tag.name) { fail tag.fault(:never_closed(innermost)) }
      fail tag.fault(:never_opened(tag.name))
    }
  }

  if open.pop() is some(name) { fail Fault { problem: :never_closed(name) } }
}
