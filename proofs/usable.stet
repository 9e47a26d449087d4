// Puts the checks together: they all pass just if every reading keeps the rules.

import ../specs/readings {
  all_keep_rules, all_readings, can_be, is_breach, is_nested, is_plain, pairs_within_forms,
  readings_to,
}
import ../specs/validity { depth_after, may_follow, open_after }
import ../src/rules { Rules }
import ../src/tokens { Token }
import ./breaches { avoids, none_can_be, tokens_decide }
import ./pairing { same_wrappers_open }
import ./repeats { no_second_use }
import ./tallies { tally, tally_of_content, tally_of_part }

pub spec fn passes_not_blank(tokens: [Token]) -> Bool {
  tally(:content, tokens, tokens.size) is :always
}

pub spec fn passes_wrappers_filled(tokens: [Token], rules: Rules) -> Bool {
  none_can_be(:empty, tokens, tokens.size, rules)
    and none_can_be(:wordless, tokens, tokens.size, rules)
}

pub spec fn passes_required(tokens: [Token], rules: Rules) -> Bool {
  every name, rule in rules {
    if rule.occurs is :once | :at_least_once { tally(:part(name), tokens, tokens.size) is :always }
  }
}

pub proof fn readings_add_nothing(tokens: [Token], end: Int, rules: Rules) {
  require validity.has_only_declared(tokens, rules) and 0 <= end <= tokens.size
  decreases end
  claim every reading in readings_to(tokens, end) {
    every token in reading { is_plain(token) and validity.is_declared(token, rules) }
  }

  if end > 0 {
    at = end - 1
    readings_add_nothing(tokens, at, rules)
    if tokens[at] is :form(form) and form.plural < at {
      readings_add_nothing(tokens, form.plural, rules)
    }

    if tokens[at] is :form_end(start) and start < at { readings_add_nothing(tokens, start, rules) }
  }
}

proof fn depth_counts_open(tokens: [Token], name: Text) {
  claim if open_after(tokens) is some(open) { depth_after(tokens, name) == open.count_of(name) }

  if tokens.size > 0 { depth_counts_open(tokens[..tokens.size - 1], name) }
}

proof fn only_open_wrappers_matter(first: [Token], second: [Token], token: Token, rules: Rules) {
  require open_after(first) is not none and open_after(first) == open_after(second)
  claim may_follow(first, token, rules) == may_follow(second, token, rules)

  prove every name: Text { depth_after(first, name) == depth_after(second, name) } by {
    depth_counts_open(first, name)
  }
}

// So `check_nesting` can ignore plurals.
pub proof fn nesting_is_same_on_all(tokens: [Token], at: Int, rules: Rules) {
  require is_nested(tokens) and pairs_within_forms(tokens) and 0 <= at < tokens.size
  claim can_be(:nested, tokens, at, rules) == not may_follow(tokens[..at], tokens[at], rules)

  same_wrappers_open(tokens, at)
  prove every before in readings_to(tokens, at) {
    is_breach(:nested, before, tokens[at], rules) == not may_follow(tokens[..at], tokens[at], rules)
  } by {
    only_open_wrappers_matter(before, tokens[..at], tokens[at], rules)
  }
}

spec fn passes(reading: [Token], rules: Rules) -> Bool {
  not validity.is_blank(reading)
    and validity.has_all_required(reading, rules)
    and avoids(:empty, reading, rules)
    and avoids(:wordless, reading, rules)
    and avoids(:repeated, reading, rules)
    and avoids(:nested, reading, rules)
}

proof fn rules_as_breaches(reading: [Token], rules: Rules) {
  require validity.has_only_declared(reading, rules) and validity.is_paired(reading)
  claim validity.keeps_rules(reading, rules) == passes(reading, rules)

  no_second_use(reading, rules)
}

proof fn all_pass(tokens: [Token], rules: Rules) {
  require is_nested(tokens)
    and validity.has_only_declared(tokens, rules)
    and pairs_within_forms(tokens)
  claim all_keep_rules(tokens, rules)
    == every reading in all_readings(tokens) { passes(reading, rules) }

  readings_add_nothing(tokens, tokens.size, rules)
  same_wrappers_open(tokens, tokens.size)
  prove every reading in all_readings(tokens) {
    validity.keeps_rules(reading, rules) == passes(reading, rules)
  } by {
    rules_as_breaches(reading, rules)
  }
}

proof fn required_on_all(tokens: [Token], rules: Rules) {
  require is_nested(tokens)
  claim passes_required(tokens, rules)
    == every reading in all_readings(tokens) { validity.has_all_required(reading, rules) }

  prove every name, _ in rules {
    (tally(:part(name), tokens, tokens.size) is :always)
      == every reading in all_readings(tokens) { validity.use_count(reading, name) > 0 }
  } by {
    tally_of_part(name, tokens)
  }
}

pub proof fn checks_decide(tokens: [Token], rules: Rules) {
  require is_nested(tokens)
    and validity.has_only_declared(tokens, rules)
    and pairs_within_forms(tokens)
  claim all_keep_rules(tokens, rules)
    == (passes_not_blank(tokens)
      and passes_wrappers_filled(tokens, rules)
      and none_can_be(:repeated, tokens, tokens.size, rules)
      and passes_required(tokens, rules)
      and validity.nests_as_allowed(tokens, rules))

  all_pass(tokens, rules)
  tally_of_content(tokens)
  required_on_all(tokens, rules)
  tokens_decide(:empty, tokens, rules)
  tokens_decide(:wordless, tokens, rules)
  tokens_decide(:repeated, tokens, rules)
  tokens_decide(:nested, tokens, rules)
  prove every at in 0..tokens.size {
    can_be(:nested, tokens, at, rules) == not may_follow(tokens[..at], tokens[at], rules)
  } by {
    nesting_is_same_on_all(tokens, at, rules)
  }
}
