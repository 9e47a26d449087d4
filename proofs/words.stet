// The rule about words looks back from a closing tag. These follow it forward from an opening one.

part of proved

proof fn stays_open_until_words(tokens: [Token], rules: Rules, name: Str, start: Int, done: Int) {
  require 0 <= start < done <= tokens.size
  require validity.is_paired(tokens) and validity.has_needed_words(tokens, rules)
  require validity.is_tag(tokens[start], :open, name) and validity.needs_words(rules, name)
  claim validity.open_starts(tokens[..done]).has(start)
    or validity.has_words_from(tokens[..done], start)

  if done > start + 1 {
    stays_open_until_words(tokens, rules, name, start, done - 1)
    validity.mismatch_is_final(tokens, done)
    starts_have_open_names(tokens[..done - 1])
  }
}

proof fn starts_have_open_names(tokens: [Token]) {
  spec starts = validity.open_starts(tokens)

  claim if validity.open_after(tokens) is some(names) {
    names.size == starts.size
      and every depth, start in starts { validity.is_tag(tokens[start], :open, names[depth]) }
  }

  if tokens.size > 0 { starts_have_open_names(tokens[..tokens.size - 1]) }
}

proof fn innermost_starts_last(tokens: [Token]) {
  spec starts = validity.open_starts(tokens)

  claim every inner, start in starts {
    every outer in 0..inner { starts[outer] < start }
  }

  if tokens.size > 0 { innermost_starts_last(tokens[..tokens.size - 1]) }
}
