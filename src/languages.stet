// Which form of a plural each language uses for a number.

// The labels that a language can pick. A missing one is reported in this order.
pub type Category = zero | one | two | few | many | other

// The forms that a language's plurals need besides `other`, and a function that picks the form for
// a number, which is never negative.
pub data PluralRule { forms: List<Category>, pick: fn(Int) -> Category }

// The programmer's own rules, by the names of their languages.
pub type PluralRules { pub readonly by_name: Map<Text, PluralRule>, name_sizes: Set<Size> }
  claim every name, _ in @by_name { @name_sizes.has(name.size) }

pub fn PluralRules.new(take by_name: Map<Text, PluralRule>) -> PluralRules {
  var name_sizes = Set<Size>()
  for name, _ in by_name { name_sizes.add(name.size) }
  PluralRules { by_name, name_sizes }
}

// Whether a name is the language's whole name, or a shorter one that ends before a hyphen.
spec fn serves(name: Str, language: Str) -> Bool {
  language.starts_with(name) and (name.size == language.size or language.get(name.size) == '-')
}

spec fn is_most_specific(name: Str, language: Str, rules: Map<Text, PluralRule>) -> Bool {
  serves(name, language) and every other, _ in rules {
    if serves(other, language) { other.size <= name.size }
  }
}

pub fn plural_rule(language: Str, own: PluralRules) -> PluralRule? {
  claim every name, rule in own.by_name {
    if is_most_specific(name, language, own.by_name) { identical(result, some(rule)) }
  }

  claim identical(result, built_in_rule(language))
    or any name, _ in own.by_name { serves(name, language) }

  var name = language
  loop {
    invariant is_most_specific(name, language, own.by_name)
    decreases name.size

    // Hashing every shorter name would take time that grows with the square of a long one's size.
    if own.name_sizes.has(name.size) and own.by_name.get(name) is some(rule) { return rule }
    hyphen = name.find_last('-') else return built_in_rule(language)
    name = name[..hyphen]
  }
}

fn built_in_rule(language: Str) -> PluralRule? {
  (base, _) = language.cut('-')
  match base {
    "ja" | "ko" | "zh" => PluralRule { forms: [], pick: japanese }
    "de" | "en" | "nl" => PluralRule { forms: [:one], pick: english }
    "es" | "it" => PluralRule { forms: [:one], pick: spanish }
    "fr" => PluralRule { forms: [:one], pick: french }
    "ru" | "uk" => PluralRule { forms: [:one, :few, :many], pick: russian }
    "pl" => PluralRule { forms: [:one, :few, :many], pick: polish }
    "ar" => PluralRule { forms: [:zero, :one, :two, :few, :many], pick: arabic }
    else => none
  }
}

fn japanese(_number: Int) -> Category { :other }

fn english(number: Int) -> Category {
  if number == 1 { :one } else { :other }
}

fn spanish(number: Int) -> Category {
  if number == 1 { :one } else { many_if_millions(number) }
}

fn french(number: Int) -> Category {
  if number is 0 | 1 { :one } else { many_if_millions(number) }
}

// No rule lists this form as needed, so a plural that leaves it out shows `other`.
fn many_if_millions(number: Int) -> Category {
  if number != 0 and number % 1_000_000 == 0 { :many } else { :other }
}

fn russian(number: Int) -> Category {
  if number % 10 == 1 and number % 100 != 11 { :one } else { few_or_many(number) }
}

fn polish(number: Int) -> Category {
  if number == 1 { :one } else { few_or_many(number) }
}

fn few_or_many(number: Int) -> Category {
  if number % 10 is 2..=4 and number % 100 is not 12..=14 { :few } else { :many }
}

fn arabic(number: Int) -> Category {
  match (number, number % 100) {
    (0, _) => :zero
    (1, _) => :one
    (2, _) => :two
    (_, 3..=10) => :few
    (_, 11..=99) => :many
    else => :other
  }
}
