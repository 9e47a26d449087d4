// Why a part's latest use is enough to tell whether another would be a repeat.

import ../specs/readings { can_be, innermost, is_breach, is_nested, open_blocks, readings_to }
import ../specs/validity { may_not_repeat, repeats_as_allowed, use_count }
import ../src/rules { Rules }
import ../src/tokens { Token }
import ./blocks {
  blocks_around_innermost, innermost_after_next, innermost_plural, is_between_forms,
}
import ./breaches { avoids, no_reading_breaks, none_can_be }
import ./measures { is_the_worst, is_use, measured, worst }

// The index of the last use of a part before `end`, or -1 if there is none.
pub spec fn latest_use(name: Text, tokens: [Token], end: Int) -> Int {
  decreases end
  claim -1 <= result < max(end, 0)

  if not 0 < end <= tokens.size { return -1 }
  if is_use(tokens[end - 1], name) { end - 1 } else { latest_use(name, tokens, end - 1) }
}

// The innermost block that's open at `end` and has an earlier token in it, or -1 if there is none.
pub spec fn shared_block(earlier: Int, tokens: [Token], end: Int) -> Int {
  decreases end
  claim -1 <= result <= innermost(tokens, end)

  start = innermost(tokens, end)
  if start < max(earlier, 0) { start } else { shared_block(earlier, tokens, start) }
}

pub spec fn is_shut_off(earlier: Int, tokens: [Token], end: Int) -> Bool {
  block = shared_block(earlier, tokens, end)
  0 <= block < innermost(tokens, end) and tokens[block] is :plural(_)
}

pub proof fn shared_block_is_last_before(earlier: Int, tokens: [Token], end: Int) {
  require 0 <= end <= tokens.size
  decreases end

  spec starts = open_blocks(tokens[..end])

  claim every inner, start in starts {
    every outer in 0..inner { starts[outer] < start }
  }

  claim if starts.size == 0 or starts[0] >= earlier { shared_block(earlier, tokens, end) == -1 }
  claim every depth, start in starts {
    if start < earlier and (depth + 1 == starts.size or starts[depth + 1] >= earlier) {
      shared_block(earlier, tokens, end) == start
    }
  }

  blocks_around_innermost(tokens, end)
  if innermost(tokens, end) >= 0 {
    shared_block_is_last_before(earlier, tokens, innermost(tokens, end))
  }
}

proof fn uses_before_plural_stay(name: Text, tokens: [Token], inside: Int, end: Int) {
  require is_nested(tokens) and 0 <= end <= tokens.size
  require innermost_plural(tokens, end) <= inside <= end
  decreases end
  claim worst(:uses(name), tokens, innermost_plural(tokens, end))
    <= worst(:uses(name), tokens, inside)

  if end > 0 {
    at = end - 1
    innermost_after_next(tokens, at)
    if innermost_plural(tokens, at) <= min(inside, at) {
      uses_before_plural_stay(name, tokens, min(inside, at), at)
    }

    if tokens[at] is :plural_end(start) {
      uses_before_plural_stay(name, tokens, min(inside, start), start)
    }
  }
}

proof fn nothing_after_latest(name: Text, tokens: [Token], inside: Int, end: Int) {
  require latest_use(name, tokens, end) < inside <= end <= tokens.size
  decreases end
  claim latest_use(name, tokens, inside) == latest_use(name, tokens, end)

  if inside < end { nothing_after_latest(name, tokens, inside, end - 1) }
}

proof fn latest_is_a_use(name: Text, tokens: [Token], end: Int) {
  decreases end
  claim if tokens.get(latest_use(name, tokens, end)) is some(token) { is_use(token, name) }

  if end > 0 { latest_is_a_use(name, tokens, end - 1) }
}

proof fn latest_use_decides(name: Text, tokens: [Token], latest: Int, end: Int) {
  require is_nested(tokens) and 0 <= end <= tokens.size
  require latest == latest_use(name, tokens, end) and worst(:uses(name), tokens, latest) == 0
  decreases end
  claim (worst(:uses(name), tokens, end) == 0) == (latest < 0 or is_shut_off(latest, tokens, end))

  if end == 0 { return }
  at = end - 1
  innermost_after_next(tokens, at)
  if latest == at { return }
  latest_use_decides(name, tokens, latest, at)
  latest_is_a_use(name, tokens, at)
  start = innermost(tokens, at)
  if latest < start {
    nothing_after_latest(name, tokens, start, at)
    latest_use_decides(name, tokens, latest, start)
  } else if tokens[at] is :form(_) {
    uses_before_plural_stay(name, tokens, latest, at)
  }
}

proof fn uses_are_measured(name: Text, reading: [Token]) {
  claim measured(:uses(name), reading) == use_count(reading, name)

  if reading.size > 0 { uses_are_measured(name, reading[..reading.size - 1]) }
}

pub proof fn no_second_use(reading: [Token], rules: Rules) {
  claim avoids(:repeated, reading, rules) == repeats_as_allowed(reading, rules)

  if reading.last() is some(last) {
    before = reading[..reading.size - 1]
    no_second_use(before, rules)
  }
}

proof fn worst_uses_decide(name: Text, tokens: [Token], at: Int, rules: Rules) {
  require is_nested(tokens) and 0 <= at < tokens.size and none_can_be(:repeated, tokens, at, rules)
  require is_use(tokens[at], name) and may_not_repeat(rules, name)
  claim can_be(:repeated, tokens, at, rules) == (worst(:uses(name), tokens, at) > 0)

  no_reading_breaks(:repeated, tokens, at, rules)
  is_the_worst(:uses(name), tokens, at)
  prove every before in readings_to(tokens, at) {
    is_breach(:repeated, before, tokens[at], rules) == (measured(:uses(name), before) > 0)
  } by {
    uses_are_measured(name, before)
    no_second_use(before, rules)
  }
}

pub proof fn repeats_unless_shut_off(name: Text, tokens: [Token], at: Int, rules: Rules) {
  require is_nested(tokens) and 0 <= at < tokens.size and none_can_be(:repeated, tokens, at, rules)
  require is_use(tokens[at], name) and may_not_repeat(rules, name)

  spec latest = latest_use(name, tokens, at)

  claim can_be(:repeated, tokens, at, rules)
    == (latest >= 0 and not is_shut_off(latest, tokens, at))
  claim not is_between_forms(tokens, at)

  innermost_after_next(tokens, at)
  latest_is_a_use(name, tokens, at)

  // The latest use was no repeat, so no reading reaches it with the part already used.
  if latest >= 0 { worst_uses_decide(name, tokens, latest, rules) }
  latest_use_decides(name, tokens, latest, at)
  worst_uses_decide(name, tokens, at, rules)
}
