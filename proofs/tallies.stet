// What the loops in presence.stet have found at each point, and what that says of the readings.

import ../specs/readings { all_readings, innermost, is_nested }
import ../specs/reasons { is_missing_from_form }
import ../specs/validity { is_blank, use_count }
import ../src/presence { Presence, Sought, one_after_another, one_or_other }
import ../src/tokens { Token }
import ./blocks { innermost_after_next, innermost_plural, is_between_forms }
import ./measures { is_match, is_the_worst, measured, worst }

// The presence of what's sought in the innermost open block so far.
pub spec fn tally(sought: Sought, tokens: [Token], end: Int) -> Presence {
  decreases end

  if not 0 < end <= tokens.size { return :absent }
  at = end - 1
  before = tally(sought, tokens, at)
  match tokens[at] {
    :plural(_) | :form(_) => :absent
    :form_end(start) if start < at and tokens[start] is :form(form) and start != form.plural + 1 =>
      one_or_other(tally(sought, tokens, start), before, form.plural + 1, start)
    :plural_end(start) if start < at => one_after_another(tally(sought, tokens, start), before)
    else => if is_match(tokens[at], sought) { :always } else { before }
  }
}

pub spec fn lists_always(names: Set<Str>, tokens: [Token], end: Int) -> Bool {
  every name: Text {
    names.has(name) == (tally(:part(name), tokens, end) is :always)
  }
}

spec fn lacks(sought: Sought, tokens: [Token], from: Int, end: Int) -> Bool {
  every at, token in tokens {
    if from <= at < end { not is_match(token, sought) }
  }
}

spec fn all_have(sought: Sought, tokens: [Token]) -> Bool {
  every reading in all_readings(tokens) { not lacks(sought, reading, 0, reading.size) }
}

spec fn is_form_without(sought: Sought, tokens: [Token], start: Int) -> Bool {
  opaque
  tokens.get(start) is some(:form(_)) and any end, token in tokens {
    token is :form_end(ended)
      and ended == start
      and start < end
      and lacks(sought, tokens, start, end)
  }
}

proof fn absent_is_nowhere(sought: Sought, tokens: [Token], end: Int) {
  require is_nested(tokens) and 0 <= end <= tokens.size
  decreases end
  claim (tally(sought, tokens, end) is :absent)
    == lacks(sought, tokens, innermost(tokens, end), end)

  if end > 0 {
    innermost_after_next(tokens, end - 1)
    absent_is_nowhere(sought, tokens, end - 1)
    if tokens[end - 1] is :form_end(start) | :plural_end(start) {
      absent_is_nowhere(sought, tokens, start)
    }
  }
}

proof fn always_is_everywhere(sought: Sought, tokens: [Token], end: Int) {
  require is_nested(tokens) and 0 <= end <= tokens.size
  decreases end

  spec before_plural = worst(:lack(sought), tokens, innermost_plural(tokens, end))

  claim worst(:lack(sought), tokens, end)
    == if tally(sought, tokens, end) is :always { 0 } else { before_plural }

  if end > 0 {
    innermost_after_next(tokens, end - 1)
    always_is_everywhere(sought, tokens, end - 1)
    if tokens[end - 1] is :form_end(start) | :plural_end(start) {
      always_is_everywhere(sought, tokens, start)
    }
  }
}

proof fn blamed_form_lacks_it(sought: Sought, tokens: [Token], end: Int) {
  require is_nested(tokens) and 0 <= end <= tokens.size
  decreases end

  spec first_form = innermost(tokens, end) + 1

  claim if tally(sought, tokens, end) is :sometimes(start) {
    is_form_without(sought, tokens, start)
  }

  claim if is_between_forms(tokens, end)
      and end > first_form
      and tally(sought, tokens, end) is :absent {
    is_form_without(sought, tokens, first_form)
  }

  if end > 0 {
    innermost_after_next(tokens, end - 1)
    blamed_form_lacks_it(sought, tokens, end - 1)
    if tokens[end - 1] is :form_end(start) | :plural_end(start) {
      blamed_form_lacks_it(sought, tokens, start)
    }

    if tokens[end - 1] is :form_end(start) and tally(sought, tokens, end - 1) is :absent {
      prove is_form_without(sought, tokens, start) by { absent_is_nowhere(sought, tokens, end - 1) }
    }
  }
}

proof fn lack_is_measured(sought: Sought, reading: [Token]) {
  claim (measured(:lack(sought), reading) > 0) == lacks(sought, reading, 0, reading.size)

  if reading.size > 0 { lack_is_measured(sought, reading[..reading.size - 1]) }
}

proof fn last_tally_is_right(sought: Sought, tokens: [Token]) {
  require is_nested(tokens)

  spec found = tally(sought, tokens, tokens.size)

  claim (found is :absent) == lacks(sought, tokens, 0, tokens.size)
  claim (found is :always) == all_have(sought, tokens)
  claim if found is :sometimes(start) { is_form_without(sought, tokens, start) }

  absent_is_nowhere(sought, tokens, tokens.size)
  always_is_everywhere(sought, tokens, tokens.size)
  blamed_form_lacks_it(sought, tokens, tokens.size)
  is_the_worst(:lack(sought), tokens, tokens.size)
  prove every reading in all_readings(tokens) {
    (measured(:lack(sought), reading) > 0) == lacks(sought, reading, 0, reading.size)
  } by {
    lack_is_measured(sought, reading)
  }
}

pub proof fn tally_of_content(tokens: [Token]) {
  require is_nested(tokens)

  spec found = tally(:content, tokens, tokens.size)

  claim (found is :absent) == is_blank(tokens)
  claim (found is :always) == every reading in all_readings(tokens) { not is_blank(reading) }

  last_tally_is_right(:content, tokens)
}

pub proof fn tally_of_part(name: Text, tokens: [Token]) {
  require is_nested(tokens)

  // A proof's text can be of any size, but a Sought's can't. Only a caller's proof needs this.
  require name.size <= Size.max_items()

  spec found = tally(:part(name), tokens, tokens.size)

  claim (found is :absent) == (use_count(tokens, name) == 0)
  claim (found is :always) == every reading in all_readings(tokens) { use_count(reading, name) > 0 }
  claim if found is :sometimes(start) {
    tokens.get(start) is some(:form(_)) and is_missing_from_form(name, tokens, start)
  }

  last_tally_is_right(:part(name), tokens)
}
