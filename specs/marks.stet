// Stands in for a caller's output, so that proved.stet can say exactly what `render` builds. It's
// never run.

part of proved

// An output that loses nothing: each byte of text, and where each element starts and ends.
pub type Mark = byte(u8) | start | end(Int)
pub type Marks = List<Mark>

// The proof has to name a type that the two functions below could fail with, though they never do.
pub data Failure {}

fn text_marks(text: Str) -> Marks { text.bytes.map(byte => Mark.byte(byte)) }

fn element_marks(element: Int, take children: List<Marks>) -> Marks {
  var marks: Marks = [:start]
  marks.append(children.flat_map(child => child))
  marks.push(:end(element))
  marks
}

spec fn joined(pieces: [Marks]) -> [Mark] { pieces.flat_map(piece => piece) }

spec fn as_text(bytes: [u8]) -> [Mark] { bytes.map(byte => Mark.byte(byte)) }

// The defaults are never used for a Sentence, which has an element or a value for each of its tags.
spec fn marks_for(token: Token, elements: Map<Text, Int>, values: Map<Text, Text>) -> [Mark] {
  match token {
    :text(text) => as_text(text.bytes)
    :tag(tag) => match tag.shape {
      :value => as_text((values.get(tag.name) else "").bytes)
      :open => [Mark.start]
      :close => [Mark.end(elements.get(tag.name) else 0)]
      :object => [Mark.start, Mark.end(elements.get(tag.name) else 0)]
    }
    :number(count) => as_text((values.get(count.name.value) else "").bytes)
    else => []
  }
}

spec fn unspaced(marks: [Mark]) -> [Mark] {
  marks.filter(mark => not (mark is :byte(byte) and spacing.is_spacing(byte)))
}

// Whether the output differs from the tokens only in spacing, and only in that of the translation's
// own text, so that each value or count is still there byte for byte.
spec fn is_respaced(
  output: [Mark],
  tokens: [Token],
  elements: Map<Text, Int>,
  values: Map<Text, Text>,
) -> Bool {
  unspaced(output) == unspaced(tokens.flat_map(token => marks_for(token, elements, values)))
    and any spaced: List<Token> {
      spacing.without_spacing(spaced) == spacing.without_spacing(tokens)
        and output == spaced.flat_map(token => marks_for(token, elements, values))
    }
}
