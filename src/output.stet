// Builds the caller's output from tokens that have passed their checks.

import ../specs/validity
import ./tokens { Token }

// This keeps its own stack, so that a translation can't overflow the program's by nesting deeply.
pub fn assemble<Element: Owned, Output: Owned, E>(
  tokens: [Token],
  elements: Map<Text, Element>,
  values: Map<Text, Text>,
  text: fn(Str) -> Output fails E,
  element: fn(Element, take List<Output>) -> Output fails E,
) -> List<Output> fails E {
  // `siblings` is the output so far inside the innermost open wrapper, and `outer` has the same for
  // each level around it. `pending` is the text since the last element began or ended.
  var siblings = List<Output>(), outer = List<List<Output>>(), pending = ""
  for at, token in tokens {
    invariant if validity.open_after(tokens[..at]) is some(open) { outer.size == open.size }

    proof validity.mismatch_is_final(tokens, at + 1)
    match token {
      :text(more) => pending.add(more)
      :number(count) => pending.add(look_up(values, count.name.value))
      :tag(tag) if tag.shape is :value => pending.add(look_up(values, tag.name))
      :tag(tag) => {
        if not pending.is_empty() { siblings.push(text(pending)) }
        pending.clear()

        // An object is built as a wrapper that opens and closes at once.
        if tag.shape is :open | :object { outer.push(replace(edit siblings, [])) }
        if tag.shape is :close | :object {
          enclosing = outer.pop() else panic("a checked translation's tags are paired")
          children = replace(edit siblings, enclosing)
          siblings.push(element(look_up(elements, tag.name), children))
        }
      }
      :plural(_) | :form(_) | :form_end(_) | :plural_end(_) => panic("a reading has no plurals")
    }
  }

  if not pending.is_empty() { siblings.push(text(pending)) }
  siblings
}

pub fn look_up<T: Owned>(parts: Map<Text, T>, name: Str) -> read T {
  parts.get(name) else panic("a checked translation names only declared parts")
}
