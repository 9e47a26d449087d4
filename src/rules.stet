// What the programmer declared of each part, apart from its element.

// What a declared name stands for, which decides how a translation has to write it.
pub type Kind = wrapper | object | value | count

// How many times a translation may use a part.
pub table Occurs | is_required: Bool | may_repeat: Bool {
  once           | true              | false
  at_most_once   | false             | false
  at_least_once  | true              | true
  any_number     | false             | true
}

pub data Rule { kind: Kind, occurs: Occurs, may_hold: Set<Text> = Set(), needs_words: Bool = false }

// The rule for each declared name.
pub type Rules = Map<Text, Rule>

pub fn rule_for(rules: Rules, name: Str) -> read Rule {
  rules.get(name) else panic("names are checked before anything else")
}
