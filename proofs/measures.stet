// Each check follows a number along a reading. Where forms meet it keeps the larger, and so it
// finds the worst that the number can be on any reading.

import ../specs/readings { is_later_form, is_plain, readings_to }
import ../specs/validity { shows_something, shows_words }
import ../src/presence { Sought }
import ../src/tokens { Token }

// `lack` is 1 until what's sought is met, and then 0.
pub spec type Measure = unfilled | wordless | uses(Text) | lack(Sought)

pub spec fn is_use(token: Token, name: Str) -> Bool {
  token is :tag(tag) and tag.name == name and tag.shape is not :close
}

pub spec fn is_match(token: Token, sought: Sought) -> Bool {
  match sought {
    :content => shows_something(token)
    :part(name) => is_use(token, name)
  }
}

spec fn still_open(count: Int, token: Token) -> Int {
  :tag(tag) = token else return count
  match tag.shape {
    :open => count + 1
    :close => max(count - 1, 0)
    :object | :value => count
  }
}

pub spec fn next(measure: Measure, before: Int, token: Token) -> Int {
  opaque

  claim if before >= 0 { 0 <= result <= before + 1 }
  claim is_plain(token) or result == before

  match measure {
    :unfilled => if shows_something(token) { 0 } else { still_open(before, token) }
    :wordless => if shows_words(token) { 0 } else { still_open(before, token) }
    :uses(name) => if is_use(token, name) { before + 1 } else { before }
    :lack(sought) => if is_match(token, sought) { 0 } else { before }
  }
}

pub spec fn measured(measure: Measure, reading: [Token]) -> Int {
  claim result >= 0

  last = reading.last() else return if measure is :lack(_) { 1 } else { 0 }
  next(measure, measured(measure, reading[..reading.size - 1]), last)
}

pub spec fn worst(measure: Measure, tokens: [Token], end: Int) -> Int {
  decreases end
  claim 0 <= result <= max(end, 0) + 1

  if not 0 < end <= tokens.size { return measured(measure, []) }
  at = end - 1
  match tokens[at] {
    :form(form) if form.plural < at => worst(measure, tokens, form.plural)
    :form_end(start) if start < at and is_later_form(tokens, start) =>
      max(worst(measure, tokens, start), worst(measure, tokens, at))
    else => next(measure, worst(measure, tokens, at), tokens[at])
  }
}

pub proof fn is_the_worst(measure: Measure, tokens: [Token], end: Int) {
  require 0 <= end <= tokens.size
  decreases end
  claim every reading in readings_to(tokens, end) {
    measured(measure, reading) <= worst(measure, tokens, end)
  }

  claim any reading in readings_to(tokens, end) {
    measured(measure, reading) == worst(measure, tokens, end)
  }

  if end == 0 { return }

  at = end - 1
  is_the_worst(measure, tokens, at)
  if tokens[at] is :form(form) and form.plural < at { is_the_worst(measure, tokens, form.plural) }
  if tokens[at] is :form_end(start) and start < at { is_the_worst(measure, tokens, start) }
}
