// The checks ask of each token whether any way of reaching it breaks a rule. That's the same as
// asking whether any whole reading does.

import ../specs/readings {
  Breach, can_be, innermost, is_breach, is_later_form, is_nested, readings_to,
}
import ../src/rules { Rules }
import ../src/tokens { Token }
import ./blocks { innermost_after_next }

pub spec fn avoids(breach: Breach, reading: [Token], rules: Rules) -> Bool {
  opaque
  every at in 0..reading.size { not is_breach(breach, reading[..at], reading[at], rules) }
}

pub spec fn all_avoid(breach: Breach, tokens: [Token], end: Int, rules: Rules) -> Bool {
  opaque
  every reading in readings_to(tokens, end) { avoids(breach, reading, rules) }
}

pub spec fn none_can_be(breach: Breach, tokens: [Token], end: Int, rules: Rules) -> Bool {
  every at in 0..end { not can_be(breach, tokens, at, rules) }
}

proof fn all_avoid_with_next(breach: Breach, tokens: [Token], at: Int, rules: Rules) {
  require is_nested(tokens) and 0 <= at < tokens.size
  claim tokens[at] is :tag(_) or not can_be(breach, tokens, at, rules)
  claim all_avoid(breach, tokens, at + 1, rules) == match tokens[at] {
    :form(form) => all_avoid(breach, tokens, form.plural, rules)
    :form_end(start) if is_later_form(tokens, start) =>
      all_avoid(breach, tokens, start, rules) and all_avoid(breach, tokens, at, rules)
    else => all_avoid(breach, tokens, at, rules) and not can_be(breach, tokens, at, rules)
  }

  innermost_after_next(tokens, at)
  if readings.is_plain(tokens[at]) {
    // Each reading is one token longer, so only that token can add a breach to it.
    prove every index, before in readings_to(tokens, at) {
      avoids(breach, readings_to(tokens, at + 1)[index], rules)
        == (avoids(breach, before, rules) and not is_breach(breach, before, tokens[at], rules))
    }
  }
}

pub proof fn no_reading_breaks(breach: Breach, tokens: [Token], end: Int, rules: Rules) {
  require is_nested(tokens) and 0 <= end <= tokens.size and none_can_be(breach, tokens, end, rules)
  decreases end
  claim all_avoid(breach, tokens, end, rules)

  if end > 0 {
    no_reading_breaks(breach, tokens, end - 1, rules)
    if tokens[end - 1] is :form(_) | :form_end(_) {
      no_reading_breaks(breach, tokens, innermost(tokens, end - 1), rules)
    }
  }
}

// Whether the readings that are set aside, in the earlier forms of open plurals, avoid the breach.
spec fn earlier_forms_avoid(breach: Breach, tokens: [Token], end: Int, rules: Rules) -> Bool {
  decreases end

  start = innermost(tokens, end)
  if start < 0 { return true }
  earlier_forms_avoid(breach, tokens, start, rules)
    and (not is_later_form(tokens, start) or all_avoid(breach, tokens, start, rules))
}

proof fn no_token_breaks(breach: Breach, tokens: [Token], end: Int, rules: Rules) {
  require is_nested(tokens) and 0 <= end <= tokens.size
  require all_avoid(breach, tokens, end, rules) and earlier_forms_avoid(breach, tokens, end, rules)
  decreases end
  claim none_can_be(breach, tokens, end, rules)

  if end > 0 {
    innermost_after_next(tokens, end - 1)
    all_avoid_with_next(breach, tokens, end - 1, rules)
    no_token_breaks(breach, tokens, end - 1, rules)
  }
}

pub proof fn tokens_decide(breach: Breach, tokens: [Token], rules: Rules) {
  require is_nested(tokens)
  claim none_can_be(breach, tokens, tokens.size, rules)
    == all_avoid(breach, tokens, tokens.size, rules)

  if none_can_be(breach, tokens, tokens.size, rules) {
    no_reading_breaks(breach, tokens, tokens.size, rules)
  }

  if all_avoid(breach, tokens, tokens.size, rules) {
    no_token_breaks(breach, tokens, tokens.size, rules)
  }
}
