// Checks that there's something for a reader to see, in a translation and in each of its wrappers.

import ../proofs/blocks { stack_after_next }
import ../proofs/breaches { none_can_be }
import ../proofs/measures { worst }
import ../proofs/tallies
import ../proofs/unfilled { worst_counts_decide }
import ../proofs/usable
import ../specs/readings { is_nested, open_blocks }
import ../specs/reasons
import ../specs/validity
import ./characters { is_word_char }
import ./presence { is_content, presence_of }
import ./problem { Fault }
import ./rules { Rules, rule_for }
import ./tokens { Tag, Token, end_block, is_first_form }

pub fn check_not_blank(tokens: [Token]) fails Fault {
  proved require is_nested(tokens)
  claim succeeds == usable.passes_not_blank(tokens)
  claim if fails fault {
    every rules: Rules { reasons.is_true(fault, tokens, rules) }
  }

  proof tallies.tally_of_content(tokens)
  match presence_of(:content, tokens) {
    :absent => fail Fault { problem: :blank }
    :sometimes(_) => fail Fault { problem: :sometimes_blank }
    :always => {}
  }
}

// How many of the innermost open wrappers have had no content yet, and how many have had no words.
// Each is for the reading where it's the most.
data Lacking { content: Int = 0, words: Int = 0 }

spec fn Lacking.is_right_at(self, tokens: [Token], end: Int) -> Bool {
  @content == worst(:unfilled, tokens, end) and @words == worst(:wordless, tokens, end)
}

fn worse_of(first: Lacking, second: Lacking) -> Lacking {
  Lacking { content: max(first.content, second.content), words: max(first.words, second.words) }
}

// Empty and wordless wrappers are looked for in one pass, since the first to close is reported.
pub fn check_wrappers_filled(tokens: [Token], rules: Rules) fails Fault {
  proved require is_nested(tokens) and readings.pairs_within_forms(tokens)
  claim succeeds == usable.passes_wrappers_filled(tokens, rules)
  claim if fails fault { reasons.is_true(fault, tokens, rules) }

  // `saved` has what was lacking just before each open plural and form.
  var lacking = Lacking {}, saved = List<Lacking>()
  for at, token in tokens {
    invariant lacking.is_right_at(tokens, at) and saved.size == open_blocks(tokens[..at]).size
    invariant every depth, start in open_blocks(tokens[..at]) {
      saved[depth].is_right_at(tokens, start)
    }

    invariant none_can_be(:empty, tokens, at, rules) and none_can_be(:wordless, tokens, at, rules)

    proof stack_after_next(tokens, at)
    proof worst_counts_decide(tokens, at, rules)
    match token {
      :tag(tag) if tag.shape is :open => lacking.open_wrapper()
      :tag(tag) if tag.shape is :close => lacking.close_wrapper(tag, rules)
      :text(_) | :tag(_) | :number(_) => lacking.fill_with(token)
      :plural(_) => saved.push(lacking)
      :form(_) => {
        // A form follows what came before its plural, and not the form before it.
        before_plural = saved.last() else panic("a form is inside its plural")
        saved.push(replace(edit lacking, before_plural))
      }
      :form_end(start) => {
        after_earlier_forms = end_block(edit saved)
        if not is_first_form(tokens, start) { lacking = worse_of(lacking, after_earlier_forms) }
      }
      :plural_end(_) => _ = end_block(edit saved)
    }
  }
}

fn Lacking.open_wrapper(edit self) {
  @content += 1
  @words += 1
}

// A link with nothing to click is no better than a missing one.
fn Lacking.close_wrapper(edit self, tag: Tag, rules: Rules) fails Fault {
  if @content > 0 {
    if rule_for(rules, tag.name).occurs.is_required { fail tag.fault(:empty(tag.name)) }
    @content -= 1
  }

  if @words > 0 {
    if rule_for(rules, tag.name).needs_words { fail tag.fault(:wordless(tag.name)) }
    @words -= 1
  }
}

fn Lacking.fill_with(edit self, token: Token) {
  if is_content(token) { @content = 0 }
  if @words > 0 and has_words(token) { @words = 0 }
}

fn has_words(token: Token) -> Bool {
  claim result == validity.shows_words(token)

  token is :text(text) and text.chars.any(is_word_char)
}
