// If no wrapper crosses a form's edge, every reading has the same wrappers open at each point.

import ../specs/readings { innermost, is_nested, open_wrappers, pairs_within_forms, readings_to }
import ../specs/validity { mismatch_is_final, open_after }
import ../src/tokens { Token }
import ./blocks { innermost_after_next, is_between_forms }

proof fn outer_wrappers_stay_open(tokens: [Token], end: Int) {
  require is_nested(tokens) and pairs_within_forms(tokens) and 0 <= end <= tokens.size
  decreases end

  spec outside = open_wrappers(tokens, innermost(tokens, end))

  claim outside.is_prefix_of(open_wrappers(tokens, end))
  claim if is_between_forms(tokens, end) { outside == open_wrappers(tokens, end) }

  if end > 0 {
    innermost_after_next(tokens, end - 1)
    mismatch_is_final(tokens, end)
    outer_wrappers_stay_open(tokens, end - 1)
    if tokens[end - 1] is :form_end(start) | :plural_end(start) {
      outer_wrappers_stay_open(tokens, start)
    }
  }
}

pub proof fn same_wrappers_open(tokens: [Token], end: Int) {
  require is_nested(tokens) and pairs_within_forms(tokens) and 0 <= end <= tokens.size
  decreases end
  claim every reading in readings_to(tokens, end) {
    open_after(reading) == open_wrappers(tokens, end)
  }

  if end > 0 {
    innermost_after_next(tokens, end - 1)
    mismatch_is_final(tokens, end)
    prove not readings.crosses_edge(tokens, end - 1)
    outer_wrappers_stay_open(tokens, end - 1)
    same_wrappers_open(tokens, end - 1)
    if tokens[end - 1] is :form(_) | :form_end(_) {
      same_wrappers_open(tokens, innermost(tokens, end - 1))
    }
  }
}
