// Carries what `check` found of every reading over to the one that's shown.

part of sentences

// Whatever the numbers are, what's shown keeps every rule, as a translation with no plurals has to.
internal proof fn shows_a_good_reading<Element: Owned>(
  sentence: Sentence<Element>,
  numbers: Numbers,
) {
  claim validity.keeps_rules(sentence.shown(numbers), sentence.declaration.rules.value)
  claim every token in sentence.shown(numbers) { readings.is_plain(token) }

  match sentence.plural_rule {
    some(rule) => picking.walk_is_right(sentence.tokens, rule, numbers)
    none => picking.only_reading_without_plurals(sentence.tokens, sentence.tokens.size)
  }

  // The check covered every reading, and this is one of them.
  prove readings.all_readings(sentence.tokens).has(sentence.shown(numbers))
  usable.readings_add_nothing(
    sentence.tokens, sentence.tokens.size, sentence.declaration.rules.value,
  )
}
