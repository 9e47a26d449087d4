// Finds what a translation's readings have in them. There can be far too many readings to try each,
// so every function here passes over the tokens once.

import ../proofs/blocks { stack_after_next }
import ../proofs/tallies { lists_always, tally }
import ../specs/readings { is_nested, open_blocks }
import ../specs/validity
import ./characters { is_visible }
import ./tokens { Token, end_block, form_at, is_first_form }

// Anything that a reader can see, or a use of the part that has this name.
pub type Sought = content | part(Text)

pub fn is_content(token: Token) -> Bool {
  claim result == validity.shows_something(token)

  match token {
    :text(text) => text.chars.any(is_visible)
    :tag(tag) => tag.shape is :object | :value
    :number(_) => true
    :plural(_) | :form(_) | :form_end(_) | :plural_end(_) => false
  }
}

fn is_sought(token: Token, sought: Sought) -> Bool {
  match sought {
    :content => is_content(token)
    :part(name) => token is :tag(tag) and tag.shape is not :close and tag.name == name
  }
}

// How many readings have something. If only some do, this has the index of the form to blame.
pub type Presence = absent | sometimes(Int) | always

pub table one_after_another(first: Presence, second: Presence) -> Presence {
  :absent | _       => second
  _       | :always => :always
  _       | _       => first
}

// Adds a form to the earlier ones of its plural.
pub table one_or_other(
  earlier: Presence,
  latest: Presence,
  first_form: Int,
  latest_form: Int,
) -> Presence {
  :absent       | :absent | _ | _ => :absent
  :absent       | _       | _ | _ => :sometimes(first_form)
  :sometimes(_) | _       | _ | _ => earlier
  :always       | :absent | _ | _ => :sometimes(latest_form)
  :always       | _       | _ | _ => latest
}

pub fn presence_of(sought: Sought, tokens: [Token]) -> Presence {
  proved require is_nested(tokens)
  claim result == tally(sought, tokens, tokens.size)

  // `current` is about the innermost open plural or form so far, and `outer` has the same for each
  // level around it.
  var current = Presence.absent, outer = List<Presence>()
  for at, token in tokens {
    invariant current == tally(sought, tokens, at)
    invariant outer == open_blocks(tokens[..at]).map(start => tally(sought, tokens, start))

    proof stack_after_next(tokens, at)
    match token {
      :text(_) | :tag(_) | :number(_) => {
        if current is not :always and is_sought(token, sought) { current = :always }
      }
      :plural(_) | :form(_) => outer.push(replace(edit current, :absent))
      :form_end(start) => {
        earlier = end_block(edit outer)
        if not is_first_form(tokens, start) {
          current = one_or_other(earlier, current, form_at(tokens, start).plural + 1, start)
        }
      }
      :plural_end(_) => current = one_after_another(end_block(edit outer), current)
    }
  }

  current
}

// Returns the names of the parts that every reading has. Asking `presence_of` about each would take
// a pass for every name.
pub fn always_used(tokens: [Token]) -> Set<Str> {
  proved require is_nested(tokens)
  claim lists_always(result, tokens, tokens.size)

  var current = Set<Str>(), outer = List<Set<Str>>()
  for at, token in tokens {
    invariant lists_always(current, tokens, at) and outer.size == open_blocks(tokens[..at]).size
    invariant every depth, start in open_blocks(tokens[..at]) {
      lists_always(outer[depth], tokens, start)
    }

    proof stack_after_next(tokens, at)
    match token {
      :text(_) | :number(_) => {}
      :tag(tag) => if tag.shape is not :close { current.add(tag.name) }
      :plural(_) | :form(_) => outer.push(replace(edit current, Set()))
      :form_end(start) => {
        earlier = end_block(edit outer)
        if not is_first_form(tokens, start) { current = current.intersection(earlier) }
      }
      :plural_end(_) => current = union(end_block(edit outer), current)
    }
  }

  current
}

// The smaller goes into the larger, or names would be copied again at each level of deep plurals.
fn union(take first: Set<Str>, take second: Set<Str>) -> Set<Str> {
  if first.size < second.size { swap(edit first, edit second) }
  first.add_all(second)
  first
}
