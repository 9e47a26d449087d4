// What a user can rely on from `choose` and `render`:
// - A reader gets their first usable language, and each rejection on the way is reported.
// - Just the declared elements are built, and only a mistake in the values or counts stops that.
// - The output is the translation as it was written, apart from any single spacing.
// - No value or number takes away a required link, or the words that a wrapper needs.
// - A sentence with no count has no plurals, and is judged and shown whole.
//
// The promises of `Declaration.new` and `check` are claims on those calls, in sentences.stet. These
// are here because the prover checks a function that takes closures only for the closures that it's
// given, so this file gives it some. The package's users can't import it.

part specs/marks, proofs/rendering, proofs/spaced, proofs/words

import ./proofs/picking
import ./sentences {
  Count, Declaration, NoUsableTranslation, PluralRule, Rejection, Sentence, shows_a_good_reading,
}
import ./specs/readings
import ./specs/validity
import ./src/arguments { Arguments, Numbers, has_no_mistake, is_mistake_in }
import ./src/output { assemble }
import ./src/rules { Rules }
import ./src/spacing
import ./src/tokens { Token }

// What `choose` returns and reports, with a Map for the catalog and a List for the reports.
pub fn choose_from_catalog(
  declaration: Declaration<Int>,
  languages: [Text],
  catalog: Map<Text, Text>,
  edit reports: List<Rejection>,
) -> Sentence<Int> {
  claim terminates
  claim never panics

  // A reader gets the first of their languages that's usable, and nothing only if none is.
  spec first =
    languages.find_where(language => has_accepted_translation(declaration, catalog, language))

  claim succeeds == (first is not none)
  claim if succeeds and first is some(at) { result.language == languages[at] }

  // The sentence is that language's own translation.
  claim if succeeds {
    catalog.get(result.language) is some(source)
      and identical(result, declaration.check(result.language, source))
  }

  // Every rejection on the way is reported, once and in order, and a failure has them all.
  spec passed_over = languages[..first else languages.size]
  spec rejections = passed_over.filter_map(language => rejection_of(declaration, catalog, language))

  claim reports == old reports + rejections
  claim if fails NoUsableTranslation(failure) {
    failure.languages == languages and failure.rejections == rejections
  }

  declaration.choose(
    languages,
    language => catalog.get(language),
    rejection => reports.push(rejection),
  )
}

spec fn has_accepted_translation(
  declaration: Declaration<Int>,
  catalog: Map<Text, Text>,
  language: Str,
) -> Bool {
  catalog.get(language) is some(source) and declaration.check(language, source) succeeds
}

spec fn rejection_of(
  declaration: Declaration<Int>,
  catalog: Map<Text, Text>,
  language: Str,
) -> Rejection? {
  source = try catalog.get(language)
  if declaration.check(language, source) fails rejection { rejection } else { none }
}

// When `render` fails, and which elements it builds.
pub fn elements_built(sentence: Sentence<Int>, values: [(Str, Str)], counts: [Count]) -> List<Int> {
  claim terminates
  claim never panics

  spec rules = sentence.declaration.rules.value

  // Only the names that are given, or a negative count, can make it fail, and never the language.
  claim succeeds == has_no_mistake(values, counts, rules)
  claim if fails error { is_mistake_in(error, values, counts, rules) }

  // Whatever the values are, each wrapper and object that's shown is built once, from the element
  // that was declared for its name, and nothing else is built.
  claim if succeeds {
    result == sentence.shown(Arguments(values, counts, rules).numbers)
      .filter_map(token => element_for(token, sentence.declaration))
  }

  claim if succeeds {
    result.size == sentence.shown(Arguments(values, counts, rules).numbers)
      .count(token => token is :tag(tag) and tag.shape is :close | :object)
  }

  var built = List<Int>()
  _ = sentence.render(
    values,
    _ => 0,
    (element, _) => {
      built.push(element)
      0
    },
    counts,
  )

  spec given = Arguments(values, counts, rules)
  spec reading = sentence.reading_unless_as_written(given)

  prove if reading is some(tokens) {
    built == tokens.filter_map(token => element_for(token, sentence.declaration))
  }

  prove if reading is none {
    built == sentence.tokens.filter_map(token => element_for(token, sentence.declaration))
  }

  proof text_builds_nothing(sentence.shown(given.numbers), sentence.declaration)
  proof text_builds_nothing(reading else sentence.tokens, sentence.declaration)
  proof shows_a_good_reading(sentence, given.numbers)
  proof each_tag_has_an_element(sentence.shown(given.numbers), sentence.declaration)
  built
}

// A wrapper is built when it closes, since its children have to be built first.
spec fn element_for(token: Token, declaration: Declaration<Int>) -> Int? {
  :tag(tag) = token else return none
  if tag.shape is :close | :object { declaration.elements.value.get(tag.name) } else { none }
}

// Without single spacing, the output is the translation with the right form of each plural, in its
// order and nesting, with nothing lost or added. Each tag has its own element, and each value or
// count is there as text.
pub proof fn renders_as_written(sentence: Sentence<Int>, values: [(Str, Str)], counts: [Count]) {
  spec elements = sentence.declaration.elements.value
  spec rules = sentence.declaration.rules.value

  require not sentence.declaration.single_spaced

  claim if sentence.render<Marks, Failure>(
    values, text_marks, element_marks, counts,
  ) returns pieces {
    Arguments(values, counts, rules) returns given
      and joined(pieces)
        == sentence.shown(given.numbers).flat_map(token => marks_for(token, elements, given.texts))
  }

  if Arguments(values, counts, rules) returns given {
    assembles_as_written(sentence.shown(given.numbers), elements, given.texts)
  }
}

// With single spacing, only the translation's own spacing differs from that output.
pub proof fn changes_only_spacing(sentence: Sentence<Int>, values: [(Str, Str)], counts: [Count]) {
  spec elements = sentence.declaration.elements.value
  spec rules = sentence.declaration.rules.value

  require sentence.declaration.single_spaced

  claim if sentence.render<Marks, Failure>(
    values, text_marks, element_marks, counts,
  ) returns pieces {
    Arguments(values, counts, rules) returns given
      and is_respaced(joined(pieces), sentence.shown(given.numbers), elements, given.texts)
  }

  if sentence.render<Marks, Failure>(values, text_marks, element_marks, counts) returns _
      and Arguments(values, counts, rules) returns given {
    if sentence.reading_unless_as_written(given) returns reading {
      assembles_as_written(reading else sentence.tokens, elements, given.texts)
      only_spacing_is_left_out(reading else sentence.tokens, elements, given.texts)
    }
  }
}

// A reader never gets from the start of a wrapper that needs words to its end without passing some.
// They're in the translation's own text, which is rendered as written whatever the values are.
pub proof fn has_words_to_click(
  sentence: Sentence<Int>,
  numbers: Numbers,
  name: Str,
  start: Int,
  end: Int,
) {
  require 0 <= start < end < sentence.shown(numbers).size
  require sentence.declaration.rules.value.get(name) is some(rule) and rule.needs_words
  require validity.is_tag(sentence.shown(numbers)[start], :open, name)
  require validity.is_tag(sentence.shown(numbers)[end], :close, name)
  claim any at in start..end { validity.shows_words(sentence.shown(numbers)[at]) }

  tokens = sentence.shown(numbers)
  shows_a_good_reading(sentence, numbers)
  stays_open_until_words(tokens, sentence.declaration.rules.value, name, start, end)
  innermost_starts_last(tokens[..end])
}

// No number makes a required link vanish.
pub proof fn keeps_required_link(sentence: Sentence<Int>, numbers: Numbers, name: Text) {
  require sentence.declaration.rules.value.get(name) is some(rule)
    and rule.kind is :wrapper
    and rule.occurs is :once | :at_least_once
  claim any token in sentence.shown(numbers) { validity.is_tag(token, :open, name) }

  shows_a_good_reading(sentence, numbers)
}

// If no count is declared, the test in `check` is just that the translation keeps the rules, and
// one that passes has no plural, so that it's shown whole.
pub proof fn judged_whole_without_counts(tokens: [Token], rules: Rules, plural_rule: PluralRule?) {
  require readings.is_nested(tokens) and every _, rule in rules { rule.kind is not :count }
  claim readings.is_usable(tokens, rules, plural_rule) == validity.keeps_rules(tokens, rules)
  claim if validity.keeps_rules(tokens, rules) { not readings.has_plural(tokens) }

  if validity.has_only_declared(tokens, rules) {
    prove every end in 0..=tokens.size { readings.innermost(tokens, end) == -1 }

    picking.only_reading_without_plurals(tokens, tokens.size)
    prove readings.all_keep_rules(tokens, rules) == validity.keeps_rules(tokens, rules)
  }
}
