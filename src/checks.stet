// Decides whether a translation's tokens keep the rules that the programmer declared.

import ../proofs/blocks { stack_after_next }
import ../proofs/breaches { none_can_be }
import ../proofs/repeats
import ../proofs/tallies
import ../proofs/usable
import ../specs/readings { is_nested, open_blocks }
import ../specs/reasons
import ../specs/validity
import ./content { check_not_blank, check_wrappers_filled }
import ./languages { PluralRule, PluralRules }
import ./plurals { check_forms }
import ./presence { always_used, presence_of }
import ./problem { Fault }
import ./rules { Kind, Rules, rule_for }
import ./tokens { Shape, Tag, Token, end_block, form_at }

table suits(shape: Shape, kind: Kind) -> Bool {
  :open or :close | :wrapper         => true
  :object         | :object          => true
  :value          | :value or :count => true
  _               | _                => false
}

// Returns the rule for the translation's plurals, if it has any.
pub fn check_tokens(tokens: [Token], rules: Rules, language: Str, own: PluralRules) -> PluralRule?
    fails Fault {
  proved require is_nested(tokens)

  spec known = languages.plural_rule(language, own)

  claim succeeds == readings.is_usable(tokens, rules, known)
  claim if succeeds {
    identical(result, if readings.has_plural(tokens) { known } else { none })
  }

  claim if fails fault {
    reasons.is_true(fault, tokens, rules)
      or reasons.is_true_of_language(fault, tokens, language, known)
  }

  check_names(tokens, rules)
  plural_rule = check_forms(tokens, language, own)
  check_pairs(tokens)
  proof usable.checks_decide(tokens, rules)
  check_not_blank(tokens)
  check_wrappers_filled(tokens, rules)
  check_repeats(tokens, rules)
  check_required(tokens, rules)
  check_nesting(tokens, rules)
  plural_rule
}

fn check_names(tokens: [Token], rules: Rules) fails Fault {
  claim succeeds == validity.has_only_declared(tokens, rules)
  claim if fails fault { reasons.is_true(fault, tokens, rules) }

  for token in tokens {
    if token is :tag(tag) {
      rule = rules.get(tag.name) else fail tag.fault(:undeclared(tag.name))
      if not suits(tag.shape, rule.kind) { fail tag.fault(:wrong_form(tag.name, rule.kind)) }
    }

    if token is :plural(count) | :number(count) {
      name = count.name.value
      rule = rules.get(name) else fail count.fault(:undeclared(name))
      if rule.kind is not :count { fail count.fault(:wrong_form(name, rule.kind)) }
    }
  }
}

fn check_pairs(tokens: [Token]) fails Fault {
  proved require is_nested(tokens)
  claim succeeds == readings.pairs_within_forms(tokens)
  claim if fails fault {
    every rules: Rules { reasons.is_true(fault, tokens, rules) }
  }

  // `outside` has, for each plural and form that's open, how many wrappers are around it.
  var open = List<Tag>(), outside = List<Int>()
  for at, token in tokens {
    invariant validity.open_after(tokens[..at]) == open.map(opening => opening.name)
    invariant validity.lists_open_tags(tokens[..at], open)
    invariant outside
      == open_blocks(tokens[..at]).map(start => readings.open_wrappers(tokens, start).size)
    invariant every done in 0..at { not readings.crosses_edge(tokens, done) }

    proof stack_after_next(tokens, at)
    proof blocks.blocks_around_innermost(tokens, at)
    if token is :plural(_) | :form(_) { outside.push(open.size) }
    if token is :form_end(_) | :plural_end(_) and end_block(edit outside) < open.size {
      unclosed = open[open.size - 1]
      fail unclosed.fault(:crosses_form(unclosed.name))
    }

    :tag(tag) = token else continue
    if tag.shape is :open { open.push(tag) }
    if tag.shape is :close {
      proof validity.mismatch_is_final(tokens, at + 1)
      if outside.last() == open.size and open.any(outer => outer.name == tag.name) {
        fail tag.fault(:crosses_form(tag.name))
      }

      innermost = open.pop() else fail tag.fault(:never_opened(tag.name))
      if innermost.name == tag.name { continue }
      if open.any(outer => outer.name == tag.name) { fail tag.fault(:never_closed(innermost.name)) }
      fail tag.fault(:never_opened(tag.name))
    }
  }

  if open.pop() is some(innermost) { fail innermost.fault(:open_at_end(innermost.name)) }
}

fn check_repeats(tokens: [Token], rules: Rules) fails Fault {
  proved require is_nested(tokens)
  claim succeeds == none_can_be(:repeated, tokens, tokens.size, rules)
  claim if fails fault { reasons.is_true(fault, tokens, rules) }

  // If no reading has two of a part's uses so far, a new use can share one with an older use only
  // if it shares one with the latest. These are indexes of tokens.
  var latest_uses = Map<Str, Size>(), open = List<Int>()
  for at, token in tokens {
    invariant open == open_blocks(tokens[..at]) and none_can_be(:repeated, tokens, at, rules)
    invariant every name: Text {
      if validity.may_not_repeat(rules, name) {
        (latest_uses.get(name) else -1) == repeats.latest_use(name, tokens, at)
      }
    }

    proof stack_after_next(tokens, at)
    if token is :plural(_) | :form(_) { open.push(at) }
    if token is :form_end(_) | :plural_end(_) { _ = end_block(edit open) }
    :tag(tag) = token else continue
    if tag.shape is :close or rule_for(rules, tag.name).occurs.may_repeat { continue }
    proof repeats.repeats_unless_shut_off(tag.name, tokens, at, rules)
    proof repeats.shared_block_is_last_before(repeats.latest_use(tag.name, tokens, at), tokens, at)
    if latest_uses.get(tag.name) is some(latest) and not is_in_other_form(latest, open, tokens) {
      fail tag.fault(:repeated(tag.name))
    }

    latest_uses[tag.name] = at
  }
}

// Whether an earlier token is in one of the open plurals, but not in the form of it that's open.
fn is_in_other_form(earlier: Int, open: [Int], tokens: [Token]) -> Bool {
  around = open.partition_point(start => start < earlier)
  around > 0 and tokens[open[around - 1]] is :plural(_)
}

fn check_required(tokens: [Token], rules: Rules) fails Fault {
  proved require is_nested(tokens)
  claim succeeds == usable.passes_required(tokens, rules)
  claim if fails fault { reasons.is_true(fault, tokens, rules) }

  used = always_used(tokens)
  for name, rule in rules {
    if not rule.occurs.is_required or used.has(name) { continue }
    proof tallies.tally_of_part(name, tokens)
    match presence_of(:part(name), tokens) {
      :absent => fail Fault { problem: :missing(name, rule.kind) }
      :sometimes(start) => {
        form = form_at(tokens, start)
        fail form.fault(:missing_from_form(name, rule.kind, form.label))
      }
      :always => panic("a part that every reading has is always used")
    }
  }
}

// Every wrapper around a part has to allow it, or emphasis could be used to put a link inside a
// link. Counting how often each is open, rather than searching a stack, keeps deep nesting fast.
fn check_nesting(tokens: [Token], rules: Rules) fails Fault {
  claim succeeds == validity.nests_as_allowed(tokens, rules)
  claim if fails fault { reasons.is_true(fault, tokens, rules) }

  var depths = Map<Str, Int>()
  for at, token in tokens {
    invariant every name: Text {
      (depths.get(name) else 0) == validity.depth_after(tokens[..at], name)
    }

    invariant every done in 0..at { validity.may_follow(tokens[..done], tokens[done], rules) }

    :tag(tag) = token else continue
    if tag.shape is :open | :object {
      for outer, depth in depths {
        invariant every name, rule in rules {
          if not _rest.has(name) and (depths.get(name) else 0) > 0 { rule.may_hold.has(tag.name) }
        }

        if depth > 0 and not rule_for(rules, outer).may_hold.has(tag.name) {
          fail tag.fault(:not_allowed_inside(tag.name, outer))
        }
      }
    }

    if tag.shape is :open { depths.get_or_insert(tag.name, 0) += 1 }
    if tag.shape is :close {
      depths.get_or_insert(tag.name, 0) -= 1

      // Otherwise every later tag would have to step over this one.
      if depths[tag.name] == 0 { depths.swap_remove(tag.name) }
    }
  }
}
