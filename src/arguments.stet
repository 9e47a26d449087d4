// Checks the values and counts that a sentence is rendered with, and keeps them by name.

import ./rules { Rules }

// The number for a declared count. It's shown as `text`, such as "1,200", or else as its digits.
pub data Count { name: Str, number: Int, text: Str? = none }

// A programmer's mistake in the values or counts for a sentence. It's the same in every language,
// so trying one language finds it.
pub type ValueError = not_given(Text) | given_twice(Text) | negative(Text)

pub ValueError is Shown {
  fn text(self) -> Text {
    match self {
      :not_given(name) => "no value was given for '{name}'"
      :given_twice(name) => "two values were given for '{name}'"
      :negative(name) => "a negative number was given for '{name}'"
    }
  }
}

// The number that was given for each count.
pub type Numbers = Map<Text, Int>

// A count is a value that has a number too, so `texts` has both kinds.
pub data Arguments { texts: Map<Text, Text>, numbers: Numbers }

pub spec fn Arguments.covers(self, rules: Rules) -> Bool {
  every name, rule in rules {
    (rule.kind is not :value | :count or @texts.has(name))
      and (rule.kind is not :count or @numbers.has(name))
  }
}

spec fn Arguments.holds(self, count: Count) -> Bool {
  @numbers.get(count.name) == count.number
    and @texts.get(count.name) is some(kept)
    and kept.bytes
      == if count.text is some(text) { text.bytes } else { signed_decimal(count.number) }
}

spec fn times_given(name: Str, values: [(Str, Str)], counts: [Count]) -> Int {
  values.count(pair => pair.0 == name) + counts.count(count => count.name == name)
}

pub spec fn is_mistake_in(
  error: ValueError,
  values: [(Str, Str)],
  counts: [Count],
  rules: Rules,
) -> Bool {
  match error {
    :given_twice(name) => times_given(name, values, counts) > 1
    :not_given(name) => match rules.get(name)?.kind {
      some(:value) => times_given(name, values, []) == 0
      some(:count) => times_given(name, [], counts) == 0
      else => false
    }
    :negative(name) => rules.get(name)?.kind is some(:count)
      and any count in counts { count.name == name and count.number < 0 }
  }
}

pub spec fn has_no_mistake(values: [(Str, Str)], counts: [Count], rules: Rules) -> Bool {
  every name: Text {
    not is_mistake_in(:given_twice(name), values, counts, rules)
      and not is_mistake_in(:not_given(name), values, counts, rules)
      and not is_mistake_in(:negative(name), values, counts, rules)
  }
}

// A mistake in the values is reported before any in the counts.
pub fn Arguments.new(values: [(Str, Str)], counts: [Count], rules: Rules) -> Arguments
    fails ValueError {
  claim succeeds == has_no_mistake(values, counts, rules)
  claim if fails error { is_mistake_in(error, values, counts, rules) }
  claim if succeeds { result.covers(rules) }
  claim if succeeds {
    every pair in values { result.texts.get(pair.0) == pair.1 }
  }

  claim if succeeds {
    every count in counts { result.holds(count) }
  }

  var given = Arguments { texts: Map(), numbers: Map() }
  for at, (name, text) in values {
    invariant given.has_each_once(values[..at], [])

    given.add_text(name, text)
  }

  for name, rule in rules {
    if rule.kind is :value and not given.texts.has(name) { fail :not_given(name) }
  }

  for at, Count { name, number, text } in counts {
    invariant given.has_each_once(values, counts[..at])

    given.add_text(name, text else "{number}")
    given.numbers[name] = number
  }

  for name, rule in rules {
    if rule.kind is not :count { continue }
    number = given.numbers.get(name) else fail :not_given(name)
    if number < 0 { fail :negative(name) }
  }

  given
}

fn Arguments.add_text(edit self, name: Str, take text: Text) fails ValueError {
  if @texts.has(name) { fail :given_twice(name) }
  @texts[name] = text
}

// Whether it has just these values and counts, and no two of them share a name.
spec fn Arguments.has_each_once(self, values: [(Str, Str)], counts: [Count]) -> Bool {
  (every name: Text {
    times_given(name, values, counts) == (if @texts.has(name) { 1 } else { 0 })
      and @numbers.has(name) == (times_given(name, [], counts) > 0)
  })
    and (every pair in values { @texts.get(pair.0) == pair.1 })
    and every count in counts { @holds(count) }
}
