// Carries what single spacing leaves alone in the tokens through to the output.

part of proved

proof fn text_builds_nothing(tokens: [Token], declaration: Declaration<Int>) {
  claim tokens.filter_map(token => element_for(token, declaration))
    == spacing.parts_in(tokens).filter_map(token => element_for(token, declaration))

  if tokens.size > 0 { text_builds_nothing(tokens[..tokens.size - 1], declaration) }
}

proof fn each_tag_has_an_element(tokens: [Token], declaration: Declaration<Int>) {
  require validity.has_only_declared(tokens, declaration.rules.value)
  claim tokens.filter_map(token => element_for(token, declaration)).size
    == tokens.count(token => token is :tag(tag) and tag.shape is :close | :object)

  if tokens.size > 0 {
    each_tag_has_an_element(tokens[..tokens.size - 1], declaration)
  }
}

spec fn marks_kept(
  kept: spacing.Kept,
  elements: Map<Text, Int>,
  values: Map<Text, Text>,
) -> [Mark] {
  match kept {
    :byte(byte) => [Mark.byte(byte)]
    :part(token) => unspaced(marks_for(token, elements, values))
  }
}

proof fn only_spacing_is_left_out(
  tokens: [Token],
  elements: Map<Text, Int>,
  values: Map<Text, Text>,
) {
  claim unspaced(tokens.flat_map(token => marks_for(token, elements, values)))
    == spacing.without_spacing(tokens).flat_map(kept => marks_kept(kept, elements, values))

  if tokens.last() is some(last) {
    only_spacing_is_left_out(tokens[..tokens.size - 1], elements, values)
    if last is :text(text) {
      only_spacing_is_left_out_of_text(text.bytes, elements, values)
    }
  }
}

proof fn only_spacing_is_left_out_of_text(
  bytes: [u8],
  elements: Map<Text, Int>,
  values: Map<Text, Text>,
) {
  claim unspaced(as_text(bytes))
    == spacing.kept_bytes(bytes).flat_map(kept => marks_kept(kept, elements, values))

  if bytes.size > 0 {
    only_spacing_is_left_out_of_text(bytes[..bytes.size - 1], elements, values)
  }
}
