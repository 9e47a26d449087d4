// Renders translated sentences that contain links, emphasis and widgets. Translators choose where
// those parts go, and the program chooses what they are.

pub module

part specs/calls, proofs/shown

import scan
import ./proofs/picking
import ./proofs/usable
import ./specs/readings
import ./specs/reasons
import ./specs/validity
import ./src/arguments { Arguments, Numbers }
import ./src/characters { is_name }
import ./src/checks { check_tokens }
import ./src/languages { PluralRules }
import ./src/output { assemble }
import ./src/plurals { reading_for }
import ./src/problem
import ./src/rules { Rule, Rules }
import ./src/spacing { with_single_spacing }
import ./src/syntax { tokenize }
import ./src/tokens { Token }

pub type Occurs = rules.Occurs
pub type Kind = rules.Kind
pub type Problem = problem.Problem
pub type Category = languages.Category
pub type PluralRule = languages.PluralRule
pub type Count = arguments.Count
pub type ValueError = arguments.ValueError

// Something that a translation can place by its name. Element is any type of yours, usually a
// variant with a case for each link, style and widget.
pub type Part<Element: Owned> { name: Text, rule: Rule, element: Element? }
  claim (@element is none) == (@rule.kind is :value | :count)

// Declares something that goes around words, such as a link. It's written <name>words</name>.
// Text and values can always go inside it, but a wrapper or an object only if `may_hold` names it.
// With `needs_words`, each use has to hold a letter or digit of the translation's own text.
pub fn wrapper<Element: Owned>(
  name: Str,
  take element: Element,
  occurs: Occurs = :once,
  may_hold: [Text] = [],
  needs_words: Bool = false,
) -> Part<Element> {
  claim result.declares(name, :wrapper, occurs) and identical(result.element, some(old element))
  claim every inner: Text { result.rule.may_hold.has(inner) == may_hold.has(inner) }
  claim result.rule.needs_words == needs_words

  rule = Rule { kind: :wrapper, occurs, may_hold: Set.of(may_hold), needs_words }
  Part { name, rule, element }
}

// Declares something that stands by itself, such as an icon or an input. It's written <name/>.
pub fn object<Element: Owned>(
  name: Str,
  take element: Element,
  occurs: Occurs = :once,
) -> Part<Element> {
  claim result.declares(name, :object, occurs) and identical(result.element, some(old element))
  claim result.rule.may_hold.is_empty()

  Part { name, rule: Rule { kind: :object, occurs }, element }
}

// Declares text that you supply when you render, such as a user's name. It's written {name}.
pub fn value<Element: Owned>(name: Str, occurs: Occurs = :at_least_once) -> Part<Element> {
  claim result.declares(name, :value, occurs) and result.rule.may_hold.is_empty()

  Part { name, rule: Rule { kind: :value, occurs }, element: none }
}

// Declares a whole number that you supply when you render. A translation may insert it as {name},
// or vary its words by it with a plural, any number of times or never.
pub fn count<Element: Owned>(name: Str) -> Part<Element> {
  claim result.declares(name, :count, :any_number) and result.rule.may_hold.is_empty()

  Part { name, rule: Rule { kind: :count, occurs: :any_number }, element: none }
}

// The parts of one sentence, which are the same in every language. Its fields and a Sentence's are
// `internal` so that the claims in proved.stet can read them.
pub type Declaration<Element: Owned> {
  internal readonly rules: Frozen<Rules>,
  internal readonly elements: Frozen<Map<Text, Element>>,
  internal readonly plural_rules: Frozen<PluralRules>,
  internal readonly single_spaced: Bool,
}
  claim has_own_elements(@rules.value, @elements.value)

// A programmer's mistake in a list of parts.
pub type DeclarationError = invalid_name(Text) | declared_twice(Text) | holds_undeclared(Text)

pub DeclarationError is Shown {
  fn text(self) -> Text {
    match self {
      :invalid_name(name) => "'{name}' isn't a name made of letters, digits and underscores"
      :declared_twice(name) => "'{name}' is declared twice"
      :holds_undeclared(name) => "a wrapper may hold '{name}', which isn't declared"
    }
  }
}

// Declares a sentence.
//
// - `plural_rules` has any rules of your own, by language. One for zh-Hant also serves zh-Hant-TW.
//   The most specific is used, and they all win over the built-in ones.
// - With `single_spaced`, each run of spaces, tabs and line breaks is rendered as one space, or as
//   none at an end of the sentence. A value's own spacing is kept.
pub fn Declaration.new(
  take parts: List<Part<Element>>,
  take plural_rules: Map<Text, PluralRule> = Map(),
  single_spaced: Bool = false,
) -> Declaration<Element> fails DeclarationError {
  claim succeeds == is_well_formed(old parts)
  claim if fails error { is_true_of_parts(error, old parts) }

  // Each name has the rule and the element of its own part, and there are no other names.
  claim if succeeds {
    every part in old parts {
      identical(result.rules.value.get(part.name), some(part.rule))
        and identical(result.elements.value.get(part.name), part.element)
    }
  }

  claim if succeeds {
    every name, _ in result.rules.value {
      any part in old parts { part.name == name }
    }
  }

  claim if succeeds {
    identical(result.plural_rules.value.by_name, old plural_rules)
  }

  claim if succeeds { result.single_spaced == single_spaced }

  var rules = Map<Text, Rule>(), elements = Map<Text, Element>()
  for at, part in take parts {
    spec done = (old parts)[..at]

    invariant has_good_names(done)
    invariant every name: Text { rules.has(name) == has_part(done, name) }
    invariant has_own_elements(rules, elements)
    invariant every earlier in done {
      identical(rules.get(earlier.name), some(earlier.rule))
        and identical(elements.get(earlier.name), earlier.element)
    }

    Part { name, rule, element } = take part
    if not is_name(name) { fail :invalid_name(name) }
    if rules.has(name) { fail :declared_twice(name) }
    rules[name] = rule
    if take element is some(given) { elements[name] = given }
  }

  for _, rule in rules {
    invariant every name, outer in rules {
      _rest.has(name) or every inner in outer.may_hold { rules.has(inner) }
    }

    for inner in rule.may_hold {
      if not rules.has(inner) { fail :holds_undeclared(inner) }
    }
  }

  Declaration {
    rules: Frozen.of(rules),
    elements: Frozen.of(elements),
    plural_rules: Frozen.of(PluralRules(plural_rules)),
    single_spaced,
  }
}

// A translation that has passed its check, and can be rendered any number of times.
pub type Sentence<Element: Owned> {
  pub readonly language: Text,
  internal readonly declaration: Declaration<Element>,
  internal readonly tokens: List<Token>,
  internal readonly plural_rule: PluralRule?,  // This is none if it has no plurals.
}
  claim readings.is_nested(@tokens) and readings.has_distinct_labels(@tokens)
  claim readings.is_usable(@tokens, @declaration.rules.value, @plural_rule)

// Why a translation can't be used. It has no position if the problem is with the whole of it.
pub data Rejection { language: Text, problem: Problem, position: scan.Position? }

pub Rejection is Shown {
  fn text(self) -> Text {
    at = @position else return "{@language}: {@problem}"
    "{@language}, line {at.line}, column {at.column}: {@problem}"
  }
}

// Checks one translation, and fails with the first problem that it finds. The language decides
// which forms its plurals need, and which of them is shown for a number.
pub fn Declaration.check(self, language: Str, source: Str) -> Sentence<Element> fails Rejection {
  claim terminates
  claim never panics
  claim if succeeds {
    result.language == language and identical(result.declaration, self)
  }

  claim if succeeds { result.tokens == tokenize(source) }

  spec known = languages.plural_rule(language, @plural_rules.value)

  claim succeeds
    == (tokenize(source) returns found and readings.is_usable(found, @rules.value, known))
  claim if succeeds {
    identical(result.plural_rule, if readings.has_plural(result.tokens) { known } else { none })
  }

  // The reason for a rejection is true, and so is its position.
  claim if tokenize(source) returns found and fails rejection {
    is_true_rejection(rejection, source, found, @rules.value, known)
  }

  claim if fails rejection { rejection.language == language }

  {
    tokens = tokenize(source)
    plural_rule = check_tokens(tokens, @rules.value, language, @plural_rules.value)
    Sentence { language, declaration: self, tokens, plural_rule }
  } catch fault {
    position = fault.offset.map(offset => scan.position(source, offset))
    fail Rejection { language, problem: fault.problem, position }
  }
}

// None of the languages had a usable translation. Those that had none at all have no rejection.
pub data NoUsableTranslation { languages: List<Text>, rejections: List<Rejection> }

pub NoUsableTranslation is Shown {
  fn text(self) -> Text {
    reasons = @rejections.map(rejection => "; {rejection}").join("")
    "no usable translation in [{@languages.join(", ")}]{reasons}"
  }
}

// Returns the sentence in the first of the languages that has a usable translation.
//
// - `translation_for` returns a language's translation of this sentence, if it has one.
// - `report` is told of each translation that's rejected on the way.
pub fn Declaration.choose<Element: Owned, E>(
  self,
  languages: [Text],
  translation_for: fn(Str) -> Text? fails E,
  report: fn(Rejection) fails E,
) -> Sentence<Element> fails NoUsableTranslation | E {
  var rejections = List<Rejection>()
  for language in languages {
    source = translation_for(language) else continue
    return @check(language, source) catch rejection {
      report(rejection)
      rejections.push(rejection)
      continue
    }
  }

  fail NoUsableTranslation { languages, rejections }
}

// Builds the sentence, and returns its outermost pieces in reading order.
//
// - `values` has a name and a text for each declared value, even an optional one.
// - `text` is given each whole run of text, with its values filled in. Do any escaping there.
// - `element` is given a declared element and the pieces inside it, of which an object has none.
// - `counts` has a number for each declared count, even one that this translation doesn't use.
pub fn Sentence.render<Element: Owned, Output: Owned, E>(
  self,
  values: [(Str, Str)],
  text: fn(Str) -> Output fails E,
  element: fn(Element, take List<Output>) -> Output fails E,
  counts: [Count] = [],
) -> List<Output> fails ValueError | E {
  given = Arguments(values, counts, @declaration.rules.value)
  reading = @reading_unless_as_written(given)
  tokens = if reading is some(rewritten) { rewritten[..] } else { @tokens[..] }
  assemble(tokens, @declaration.elements.value, given.texts, text, element)
}

// Returns the reading to render, with the right form of each plural and any single spacing. If
// there's neither, it returns none, so that an ordinary sentence is rendered as written and isn't
// copied.
internal fn Sentence.reading_unless_as_written(self, given: Arguments) -> List<Token>? {
  spec rules = @declaration.rules.value
  spec shown = @shown(given.numbers)

  proved require given.covers(rules)
  claim never panics

  spec tokens = result else @tokens

  claim if not @declaration.single_spaced { tokens == shown }
  claim spacing.without_spacing(tokens) == spacing.without_spacing(shown)
  claim spacing.parts_in(tokens) == spacing.parts_in(shown)
  claim validity.is_paired(tokens)
  claim every token in tokens {
    readings.is_plain(token) and validity.is_declared(token, rules)
  }

  proof shows_a_good_reading(self, given.numbers)
  picked = @plural_rule.map(rule => reading_for(@tokens, rule, given.numbers))
  if not @declaration.single_spaced { return picked }
  with_single_spacing(picked else @tokens, given.texts)
}
