// Defines the terms in the claims of the public calls. It's never run.

part of sentences

spec fn Part.declares(self, name: Str, kind: Kind, occurs: Occurs) -> Bool {
  @name == name and @rule.kind == kind and @rule.occurs == occurs
}

spec fn is_well_formed<Element: Owned>(parts: [Part<Element>]) -> Bool {
  has_good_names(parts) and every part in parts {
    every inner in part.rule.may_hold { has_part(parts, inner) }
  }
}

spec fn has_good_names<Element: Owned>(parts: [Part<Element>]) -> Bool {
  every at, part in parts {
    is_name(part.name) and every earlier in 0..at { parts[earlier].name != part.name }
  }
}

spec fn has_part<Element: Owned>(parts: [Part<Element>], name: Str) -> Bool {
  any part in parts { part.name == name }
}

spec fn is_true_of_parts<Element: Owned>(error: DeclarationError, parts: [Part<Element>]) -> Bool {
  match error {
    :invalid_name(name) => has_part(parts, name) and not is_name(name)
    :declared_twice(name) => any at, part in parts {
      part.name == name and has_part(parts[..at], name)
    }
    :holds_undeclared(name) => not has_part(parts, name)
      and any part in parts { part.rule.may_hold.has(name) }
  }
}

spec fn has_own_elements<Element: Owned>(rules: Rules, elements: Map<Text, Element>) -> Bool {
  every name: Text {
    elements.has(name) == (rules.get(name) is some(rule) and rule.kind is :wrapper | :object)
  }
}

spec fn is_true_rejection(
  rejection: Rejection,
  source: Str,
  tokens: [Token],
  rules: Rules,
  plural_rule: PluralRule?,
) -> Bool {
  position =
    rejection.position else return reasons.is_true_of_whole(rejection.problem, tokens, rules)
  any at in 0..tokens.size {
    reasons.offset_of(tokens[at]) is some(offset)
      and scan.position(source, offset) == position
      and (reasons.is_true_at(rejection.problem, tokens, at, rules)
        or reasons.is_true_of_plural(
          rejection.problem, tokens, at, rejection.language, plural_rule,
        ))
  }
}

// What's left of the translation once each plural is replaced by the right form for its number.
internal spec fn Sentence.shown(self, numbers: Numbers) -> [Token] {
  rule = @plural_rule else return @tokens
  readings.shown(@tokens, @tokens.size, rule, numbers)
}
