// Makes each run of spacing in a reading into one space, and drops those at its ends.
// A "chunk" is anything that's shown between two runs, such as a word, a comma or an object.

import ../specs/validity
import ./output { look_up }
import ./tokens { Token }

const spacing = ascii_set(" \t\r\n")

// What a token means to a run of spacing. A gap is where the translation had some.
type Role = gap | open | close | empty | content(Edges)

// Only a value or a count's text can have spacing at an edge.
data Edges { starts_spaced: Bool = false, ends_spaced: Bool = false }

// A gap's index, and how many wrappers it's inside.
data Gap { at: Size, depth: Int }

pub spec fn is_spacing(byte: u8) -> Bool { byte is ' ' | '\t' | '\r' | '\n' }

// What single spacing has to leave alone: each other byte of text, and each tag, value and count.
pub spec type Kept = byte(u8) | part(Token)

pub spec fn kept_bytes(bytes: [u8]) -> [Kept] {
  bytes.filter(byte => not is_spacing(byte)).map(byte => Kept.byte(byte))
}

pub spec fn kept_of(token: Token) -> [Kept] {
  if token is :text(text) { kept_bytes(text.bytes) } else { [Kept.part(token)] }
}

pub spec fn without_spacing(tokens: [Token]) -> [Kept] { tokens.flat_map(token => kept_of(token)) }

pub spec fn parts_in(tokens: [Token]) -> [Token] { tokens.filter(token => token is not :text(_)) }

proof fn trimming_drops_only_spacing(bytes: [u8], start: Int) {
  require 0 <= start <= bytes.size and every at in 0..start { is_spacing(bytes[at]) }
  claim kept_bytes(bytes[start..]) == kept_bytes(bytes)

  if start > 0 { trimming_drops_only_spacing(bytes, start - 1) }
}

proof fn pairing_ignores_text(tokens: [Token]) {
  claim validity.open_after(tokens) == validity.open_after(parts_in(tokens))

  if tokens.size > 0 { pairing_ignores_text(tokens[..tokens.size - 1]) }
}

// This changes only the translation's own text, since a value is shown as the text that it is.
pub fn with_single_spacing(tokens: [Token], values: Map<Text, Text>) -> List<Token> {
  proved require every token in tokens { has_role(token, values) }
  claim never panics
  claim without_spacing(result) == without_spacing(tokens)
  claim parts_in(result) == parts_in(tokens)
  claim every token in result { token is :text(_) or tokens.has(token) }
  claim validity.is_paired(result) == validity.is_paired(tokens)

  var spaced = with_gaps(tokens)
  roles = spaced.map(token => role_of(token, values))
  for at in gaps_to_fill(roles) {
    invariant without_spacing(spaced) == without_spacing(tokens)
    invariant parts_in(spaced) == parts_in(tokens)
    invariant spaced.size == roles.size and every gap, role in roles {
      if role is :gap {
        spaced[gap] is :text(text) and kept_bytes(text.bytes).size == 0
      }
    }

    spaced[at] = :text(" ")
  }

  proof pairing_ignores_text(tokens)
  proof pairing_ignores_text(spaced)
  spaced
}

// Splits each text into chunks, with an empty text in place of each stretch of spacing.
fn with_gaps(tokens: [Token]) -> List<Token> {
  claim without_spacing(result) == without_spacing(tokens)
  claim parts_in(result) == parts_in(tokens)
  claim every token in result { token is :text(_) or tokens.has(token) }

  var split = List<Token>()
  for token in tokens {
    if token is :text(text) { add_chunks(edit split, text) } else { split.push(token) }
  }

  split
}

fn add_chunks(edit split: List<Token>, text: Str) {
  claim without_spacing(split) == without_spacing(old split) + kept_bytes(text.bytes)
  claim parts_in(split) == parts_in(old split)

  var rest = text
  while not rest.is_empty() {
    invariant without_spacing(split) + kept_bytes(rest.bytes)
      == without_spacing(old split) + kept_bytes(text.bytes)
    decreases rest.size

    (chunk, after) = rest.cut_in(spacing)
    if not chunk.is_empty() { split.push(:text(chunk)) }
    more = after else return
    prove kept_bytes(rest.bytes) == kept_bytes(chunk.bytes) + kept_bytes(more.bytes)
    proof trimming_drops_only_spacing(more.bytes, more.bytes.skip(0, spacing))
    rest = more.trim_start_chars(spacing)
    prove kept_bytes(rest.bytes) == kept_bytes(more.bytes)
    split.push(:text(""))
  }
}

pub spec fn has_role(token: Token, values: Map<Text, Text>) -> Bool {
  match token {
    :text(_) => true
    :number(count) => values.has(count.name.value)
    :tag(tag) => tag.shape is not :value or values.has(tag.name)
    else => false
  }
}

fn role_of(token: Token, values: Map<Text, Text>) -> Role {
  match token {
    :text(chunk) => if chunk.is_empty() { :gap } else { :content(Edges {}) }
    :number(count) => role_of_value(look_up(values, count.name.value))
    :tag(tag) => match tag.shape {
      :open => :open
      :close => :close
      :object => :content(Edges {})
      :value => role_of_value(look_up(values, tag.name))
    }
    :plural(_) | :form(_) | :form_end(_) | :plural_end(_) => panic("a reading has no plurals")
  }
}

fn role_of_value(text: Str) -> Role {
  if text.is_empty() { return :empty }
  (first, last) = (text[0], text[text.size - 1])
  :content(Edges { starts_spaced: spacing.has(first), ends_spaced: spacing.has(last) })
}

spec fn depth_at(roles: [Role], at: Int) -> Int {
  require 0 <= at <= roles.size

  roles[..at].count(role => role is :open) - roles[..at].count(role => role is :close)
}

// Whether a run starts straight after a chunk, and carries on at least as far as `end`.
spec fn follows_chunk_to(roles: [Role], start: Int, end: Int) -> Bool {
  0 < start <= end <= roles.size
    and roles[start - 1] is :content(edges)
    and not edges.ends_spaced
    and every at in start..end { roles[at] is not :content(_) }
}

spec fn is_between_chunks(roles: [Role], start: Int, end: Int) -> Bool {
  follows_chunk_to(roles, start, end)
    and roles.get(end) is some(:content(edges))
    and not edges.starts_spaced
}

spec fn is_first_outermost(roles: [Role], start: Int, end: Int, at: Int) -> Bool {
  0 <= start <= at < end <= roles.size and roles[at] is :gap and every other in start..end {
    if roles[other] is :gap { (depth_at(roles, at), at) <= (depth_at(roles, other), other) }
  }
}

spec fn stays_apart(roles: [Role], start: Int, end: Int, picked: [Size]) -> Bool {
  (every at in start..end { roles.get(at) is not some(:gap) })
    or any at in picked { start <= at < end }
}

spec fn gets_space(roles: [Role], at: Int) -> Bool {
  any start in 0..=at {
    any end in at..roles.size {
      is_between_chunks(roles, start, end) and is_first_outermost(roles, start, end, at)
    }
  }
}

// Picks the first of the outermost gaps in each run. A run gets none if it's at an end of the
// sentence, or already has a value's own spacing.
fn gaps_to_fill(roles: [Role]) -> List<Size> {
  claim every at in result { at < roles.size and roles[at] is :gap }
  claim every at in result { gets_space(roles, at) }

  // Two chunks that had spacing between them never run together.
  claim every start in 0..roles.size {
    every end in start..roles.size {
      if is_between_chunks(roles, start, end) { stays_apart(roles, start, end, result) }
    }
  }

  spec var run_start = 0
  var picked = List<Size>(), depth = 0, follows_chunk = false, best: Gap? = none
  for at, role in roles {
    invariant depth == depth_at(roles, at)
    invariant 0 <= run_start <= at and (run_start == 0 or roles[run_start - 1] is :content(_))
    invariant every other in run_start..at { roles[other] is not :content(_) }
    invariant follows_chunk == follows_chunk_to(roles, run_start, at)
    invariant if best is some(gap) {
      follows_chunk
        and is_first_outermost(roles, run_start, at, gap.at)
        and gap.depth == depth_at(roles, gap.at)
    }

    invariant if best is none and follows_chunk {
      every other in run_start..at { roles[other] is not :gap }
    }

    invariant every start in 0..at {
      every end in start..at {
        if is_between_chunks(roles, start, end) { stays_apart(roles, start, end, picked) }
      }
    }

    match role {
      :open => depth += 1
      :close => depth -= 1
      :empty => {}
      :gap => {
        is_best = if best is some(gap) { depth < gap.depth } else { follows_chunk }
        if is_best { best = Gap { at, depth } }
      }
      :content(edges) => {
        if best is some(gap) and not edges.starts_spaced { picked.push(gap.at) }

        spec run_start = at + 1
        best = none
        follows_chunk = not edges.ends_spaced
      }
    }
  }

  picked
}
