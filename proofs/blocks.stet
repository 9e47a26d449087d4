// What follows from the way that plurals and their forms nest.

import ../specs/readings { all_fit, fits_after, innermost, is_nested, open_blocks }
import ../src/tokens { Token }

pub spec fn is_between_forms(tokens: [Token], end: Int) -> Bool {
  innermost(tokens, end) >= 0 and tokens[innermost(tokens, end)] is :plural(_)
}

// The index of the innermost open plural, or -1 if there is none.
pub spec fn innermost_plural(tokens: [Token], end: Int) -> Int {
  start = innermost(tokens, end)
  if start >= 0 and tokens[start] is :form(form) { form.plural } else { start }
}

pub spec fn starts_block(tokens: [Token], start: Int) -> Bool {
  0 <= start < tokens.size and match tokens[start] {
    :plural(_) => not is_between_forms(tokens, start)
    :form(form) => is_between_forms(tokens, start) and form.plural == innermost(tokens, start)
    else => false
  }
}

// Most proofs need to know no more about blocks than this.
pub proof fn innermost_after_next(tokens: [Token], at: Int) {
  require is_nested(tokens) and 0 <= at < tokens.size

  spec before = innermost(tokens, at)
  spec after = innermost(tokens, at + 1)

  claim before < 0 or starts_block(tokens, before)
  claim match tokens[at] {
    :plural(_) | :form(_) => after == at and starts_block(tokens, at)
    :form_end(start) =>
      start == before and tokens[start] is :form(_) and after == innermost(tokens, start)
    :plural_end(start) =>
      start == before and tokens[start] is :plural(_) and after == innermost(tokens, start)
    else => after == before and not is_between_forms(tokens, at)
  }

  each_fits(tokens, at)
  blocks_around_innermost(tokens, at)
  blocks_after_next(tokens, at)
  if before >= 0 { each_fits(tokens, before) }
}

proof fn each_fits(tokens: [Token], at: Int) {
  require all_fit(tokens) and 0 <= at < tokens.size
  claim fits_after(tokens[..at], tokens[at])

  if at < tokens.size - 1 { each_fits(tokens[..tokens.size - 1], at) }
}

proof fn blocks_after_next(tokens: [Token], at: Int) {
  require 0 <= at < tokens.size

  spec starts = open_blocks(tokens[..at])

  claim open_blocks(tokens[..at + 1]) == match tokens[at] {
    :plural(_) | :form(_) => starts + [at]
    :form_end(_) | :plural_end(_) => starts[..max(starts.size - 1, 0)]
    else => starts
  }
}

proof fn blocks_around_each(tokens: [Token], end: Int, depth: Int) {
  require 0 <= end <= tokens.size and 0 <= depth < open_blocks(tokens[..end]).size

  spec starts = open_blocks(tokens[..end])

  claim open_blocks(tokens[..starts[depth]]) == starts[..depth]
  claim tokens[starts[depth]] is :plural(_) | :form(_)

  if depth < open_blocks(tokens[..end - 1]).size { blocks_around_each(tokens, end - 1, depth) }
}

pub proof fn blocks_around_innermost(tokens: [Token], end: Int) {
  require 0 <= end <= tokens.size

  spec start = innermost(tokens, end)
  spec starts = open_blocks(tokens[..end])

  claim if start < 0 {
    starts.size == 0
  } else {
    starts == open_blocks(tokens[..start]) + [start] and tokens[start] is :plural(_) | :form(_)
  }

  if starts.size > 0 { blocks_around_each(tokens, end, starts.size - 1) }
}

// What a loop needs to know if it keeps something for each open block.
pub proof fn stack_after_next(tokens: [Token], at: Int) {
  require is_nested(tokens) and 0 <= at < tokens.size

  spec before = open_blocks(tokens[..at])
  spec after = open_blocks(tokens[..at + 1])

  claim match tokens[at] {
    :plural(_) => after == before + [at]
    :form(form) => after == before + [at] and before.last() == form.plural
    :form_end(start) =>
      before == after + [start] and tokens[start] is :form(form) and form.plural < start < at
    :plural_end(start) => before == after + [start] and start < at
    else => after == before
  }

  innermost_after_next(tokens, at)
}
