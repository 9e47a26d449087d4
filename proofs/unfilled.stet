// What the counts of unfilled and wordless wrappers say about a closing tag.

import ../specs/readings { can_be, is_breach, is_nested, pairs_within_forms, readings_to }
import ../specs/validity
import ../src/rules { Rules }
import ../src/tokens { Token }
import ./breaches { avoids, no_reading_breaks, none_can_be }
import ./measures { is_the_worst, measured, worst }
import ./pairing { same_wrappers_open }

proof fn counts_are_right(reading: [Token], rules: Rules) {
  require validity.open_after(reading) is not none and avoids(:empty, reading, rules)
  claim validity.counts_unfilled(reading, measured(:unfilled, reading), rules)
  claim validity.counts_wordless(reading, measured(:wordless, reading))

  if reading.last() is some(last) {
    before = reading[..reading.size - 1]
    counts_are_right(before, rules)
  }
}

spec fn closes_required(token: Token, rules: Rules) -> Bool {
  token is :tag(tag) and tag.shape is :close and validity.is_required(rules, tag.name)
}

spec fn closes_needing_words(token: Token, rules: Rules) -> Bool {
  token is :tag(tag) and tag.shape is :close and validity.needs_words(rules, tag.name)
}

spec fn counts_decide(before: [Token], token: Token, rules: Rules) -> Bool {
  is_breach(:empty, before, token, rules)
      == (closes_required(token, rules) and measured(:unfilled, before) > 0)
    and is_breach(:wordless, before, token, rules)
      == (closes_needing_words(token, rules) and measured(:wordless, before) > 0)
}

proof fn counts_decide_one(before: [Token], token: Token, rules: Rules) {
  require validity.open_after(before + [token]) is not none and avoids(:empty, before, rules)
  claim counts_decide(before, token, rules)

  counts_are_right(before, rules)
}

pub proof fn worst_counts_decide(tokens: [Token], at: Int, rules: Rules) {
  require is_nested(tokens) and pairs_within_forms(tokens) and 0 <= at < tokens.size
  require none_can_be(:empty, tokens, at, rules)
  claim can_be(:empty, tokens, at, rules)
    == (closes_required(tokens[at], rules) and worst(:unfilled, tokens, at) > 0)
  claim can_be(:wordless, tokens, at, rules)
    == (closes_needing_words(tokens[at], rules) and worst(:wordless, tokens, at) > 0)

  no_reading_breaks(:empty, tokens, at, rules)
  same_wrappers_open(tokens, at)
  validity.mismatch_is_final(tokens, at + 1)
  prove every before in readings_to(tokens, at) { counts_decide(before, tokens[at], rules) } by {
    counts_decide_one(before, tokens[at], rules)
  }

  is_the_worst(:unfilled, tokens, at)
  is_the_worst(:wordless, tokens, at)
}
