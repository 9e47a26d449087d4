// Makes each run of spacing in a reading into one space, and drops those at its ends.

import ./output { look_up }
import ./syntax { Token }

const spacing = ascii_set(" \t\r\n")

// What a token means to a run of spacing. A gap is where the translation had some.
type Role = gap | open | close | empty | content(Edges)

// Only a value or a count's text can have spacing at an edge.
data Edges { starts_spaced: Bool = false, ends_spaced: Bool = false }

// A gap's index, and how many wrappers it's inside.
data Gap { at: Size, depth: Int }

// This changes only the translation's own text, since a value is shown as the text that it is.
pub fn with_single_spacing(tokens: [Token], values: Map<Text, Text>) -> List<Token> {
  var spaced = with_gaps(tokens)
  roles = spaced.map(token => role_of(token, values))
  for at in gaps_to_fill(roles) { spaced[at] = :text(" ") }
  spaced
}

// Splits each text into words, with an empty text in place of each stretch of spacing.
fn with_gaps(tokens: [Token]) -> List<Token> {
  var split = List<Token>()
  for token in tokens {
    if token is :text(text) { add_words(edit split, text) } else { split.push(token) }
  }

  split
}

fn add_words(edit split: List<Token>, text: Str) {
  var rest = text
  while not rest.is_empty() {
    (word, after) = rest.cut_in(spacing)
    if not word.is_empty() { split.push(:text(word)) }
    rest = (after else return).trim_start_chars(spacing)
    split.push(:text(""))
  }
}

fn role_of(token: Token, values: Map<Text, Text>) -> Role {
  match token {
    :text(word) => if word.is_empty() { :gap } else { :content(Edges {}) }
    :number(count) => role_of_value(look_up(values, count.name.value))
    :tag(tag) => match tag.form {
      :open => :open
      :close => :close
      :object => :content(Edges {})
      :value => role_of_value(look_up(values, tag.name))
    }
    :plural(_) | :form(_) | :form_end(_) | :plural_end(_) => panic("a reading has no plurals")
  }
}

fn role_of_value(text: Str) -> Role {
  if text.is_empty() { return :empty }
  (first, last) = (text[0], text[text.size - 1])
  :content(Edges { starts_spaced: spacing.has(first), ends_spaced: spacing.has(last) })
}

// Picks the first of the outermost gaps in each run. A run gets none if it's at an end of the
// sentence, or already has a value's own spacing.
fn gaps_to_fill(roles: [Role]) -> List<Size> {
  var picked = List<Size>(), depth = 0, follows_word = false, best: Gap? = none
  for at, role in roles {
    match role {
      :open => depth += 1
      :close => depth -= 1
      :empty => {}
      :gap => {
        is_best = if best is some(gap) { depth < gap.depth } else { follows_word }
        if is_best { best = Gap { at, depth } }
      }
      :content(edges) => {
        if best is some(gap) and not edges.starts_spaced { picked.push(gap.at) }
        best = none
        follows_word = not edges.ends_spaced
      }
    }
  }

  picked
}
