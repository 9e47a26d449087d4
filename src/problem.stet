// What can be wrong with a translation, in words that can be passed on to its translator.

pub type Problem = malformed_tag | malformed_value

// A problem, and the offset in bytes of where it is, unless it's about the whole translation.
pub data Fault { problem: Problem, offset: Size? = none }

pub Problem is Shown {
  fn text(self) -> Text {
    match self {
      :malformed_tag => `expected <name>, </name> or <name/>, or \< for the sign itself`
      :malformed_value => `expected {name}, or \{ or \} for the brace itself`
    }
  }
}
