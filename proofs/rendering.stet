// Follows the loop in `assemble`. These can't be invariants there, since they're about one Output.

part of proved

proof fn assembles_as_written(tokens: [Token], elements: Map<Text, Int>, values: Map<Text, Text>) {
  require validity.is_paired(tokens)
  claim if assemble<Int, Marks, Failure>(
    tokens, elements, values, text_marks, element_marks,
  ) returns pieces {
    joined(pieces) == tokens.flat_map(token => marks_for(token, elements, values))
  }

  if assemble<Int, Marks, Failure>(tokens, elements, values, text_marks, element_marks) returns _ {
    stack_has_everything(tokens, elements, values, tokens.size)
  }
}

proof fn stack_has_everything(
  tokens: [Token],
  elements: Map<Text, Int>,
  values: Map<Text, Text>,
  done: Int,
) {
  spec run =
    assemble<Int, Marks, Failure>.given(tokens, elements, values, text_marks, element_marks)

  require 0 <= done <= tokens.size
  require run.reaches(done)

  claim run.after(done).outer.flat_map(level => joined(level) + [Mark.start])
      + joined(run.after(done).siblings)
      + as_text(run.after(done).pending.bytes)
    == tokens[..done].flat_map(token => marks_for(token, elements, values))

  // It has a level for each open wrapper, and so has none at the end.
  claim if validity.open_after(tokens[..done]) is some(open) {
    run.after(done).outer.size == open.size
  }

  if done > 0 { stack_has_everything(tokens, elements, values, done - 1) }
}
