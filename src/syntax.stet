// Splits a translation into text, tags and plurals. It knows nothing of what was declared.

import scan { Scanner }
import unicode { is_default_ignorable }
import ../specs/readings
import ./characters { is_name, is_name_char }
import ./languages { Category }
import ./problem { Fault }
import ./tokens { CountUse, PluralForm, Shape, Tag, Token }

// A plural or a form that's still being read, and the index of the token that started it.
data Block { start: Size, is_form: Bool, count: CountUse }

const special = ascii_set(`<{}\`)
const special_in_form = ascii_set(`<{}\#`)

pub fn tokenize(source: Str) -> List<Token> fails Fault {
  claim terminates
  claim if succeeds {
    readings.is_nested(result) and readings.has_distinct_labels(result)
  }

  var input = scan.new(source), tokens = List<Token>()
  var open = List<Block>(), labels = Set<(Size, Text)>()
  while not input.is_at_end() {
    invariant readings.all_fit(tokens)
    invariant readings.open_blocks(tokens) == open.map(block => Int(block.start))
    invariant every block in open {
      block.start < tokens.size and block.is_form == (tokens[block.start] is not :plural(_))
    }

    invariant every earlier in tokens {
      if earlier is :form(form) { labels.has((form.plural, form.label)) }
    }

    token = read_token(edit input, open.last())
    match token {
      :plural(count) => open.push(Block { start: tokens.size, is_form: false, count })
      :form(form) => {
        if labels.has((form.plural, form.label)) { fail form.fault(:form_given_twice(form.label)) }
        labels.add((form.plural, form.label))
        open.push(Block { start: tokens.size, is_form: true, count: open[open.size - 1].count })
      }
      :form_end(_) | :plural_end(_) => _ = open.pop()
      :text(_) | :tag(_) | :number(_) => {}
    }

    tokens.push(token)
  }

  if open.last() is some(Block { count, .. }) {
    fail count.fault(:unclosed_plural(count.name.value))
  }

  tokens
}

// The sign that a backslash before this text would escape, with the invisible characters before it.
spec fn up_to_sign(text: Str, is_in_form: Bool) -> [u8]? {
  require text.size <= Size.max_items()  // A caller's proof needs this, since `chars` is code.
  decreases text.size

  first = try text.chars.first()
  size = first.utf8_size()
  if first is '<' | '>' | '{' | '}' | '\\' or (is_in_form and first is '#' | '＃') {
    return text.bytes[..size]
  }

  if not is_default_ignorable(first) { return none }
  text.bytes[..size] + try up_to_sign(text[size..], is_in_form)
}

fn read_token(edit input: Scanner, innermost: read Block?) -> Token fails Fault {
  claim if succeeds and old input.remaining() > 0 { input.remaining() < old input.remaining() }
  claim if succeeds and result is :tag(tag) { tag.offset == old input.offset() }

  claim if succeeds and result is :plural(count) | :number(count) {
    count.offset == old input.offset()
  }

  claim if succeeds {
    match result {
      :form(PluralForm { plural, .. }) | :plural_end(plural) =>
        innermost is some(block) and not block.is_form and block.start == plural
      :form_end(start) => innermost is some(block) and block.is_form and block.start == start
      else => innermost?.is_form != false
    }
  }

  spec written = old input.rest
  spec escaped = if written.starts_with(`\`) {
    up_to_sign(written[1..], innermost is not none)
  } else {
    none
  }

  // Text is just what was written, apart from the backslash of an escape.
  claim if succeeds and result is :text(text) {
    written.bytes[if escaped is none { 0 } else { 1 }..] == text.bytes + input.rest.bytes
  }

  // An escaped sign is text, whatever invisible characters follow its backslash.
  claim if innermost?.is_form != false and escaped is some(shown) {
    succeeds and result is :text(text) and text.bytes == shown
  }

  // In a form, a reader never sees a sign that may have been meant as the count.
  claim if succeeds and innermost is not none and result is :text(text) {
    written.starts_with(`\`) or not (text.contains("#") or text.contains("＃"))
  }

  offset = input.offset()
  if innermost is some(block) {
    if not block.is_form { return read_between_forms(edit input, block) }
    if input.eat(`}`) { return :form_end(block.start) }
    if input.eat("#") { return :number(CountUse { name: block.count.name, offset }) }
  }

  if input.eat("<") { return read_after_angle(edit input, offset) }
  if input.eat(`\`) {
    return :text(read_after_backslash(edit input, innermost is not none))
  }

  if input.eat(`{`) { return read_after_brace(edit input, offset) }

  // This is usually the end of a value that lost its first brace, whose name a reader would see.
  if input.eat(`}`) { fail Fault { problem: :malformed_value, offset } }

  if innermost is not none { return :text(read_text_in_form(edit input, offset)) }
  :text(input.eat_until_one_of(special))
}

// Nobody can tell whether a fullwidth ＃ was meant as the count or as the sign.
fn read_text_in_form(edit input: Scanner, offset: Size) -> Text fails Fault {
  text = input.eat_until_one_of(special_in_form)
  if text.find_bytes("＃") is some(at) {
    fail Fault { problem: :fullwidth_number_sign, offset: offset + at }
  }

  text
}

fn read_after_brace(edit input: Scanner, offset: Size) -> Token fails Fault {
  name = read_name(edit input) else fail Fault { problem: :malformed_value, offset }
  if input.eat(`}`) { return :tag(Tag { shape: :value, name, offset }) }
  if not input.eat(",") { fail Fault { problem: :malformed_value, offset } }
  if read_name(edit input) == "plural" and input.eat(",") {
    return :plural(CountUse { name: Frozen.of(name), offset })
  }

  fail Fault { problem: :malformed_plural, offset }
}

fn read_between_forms(edit input: Scanner, plural: Block) -> Token fails Fault {
  skip_spaces(edit input)
  if input.is_at_end() {
    fail plural.count.fault(:unclosed_plural(plural.count.name.value))
  }

  if input.eat(`}`) { return :plural_end(plural.start) }
  offset = input.offset()
  if read_label(edit input) is some(label) and input.eat(`{`) {
    return :form(PluralForm { label, offset, plural: plural.start })
  }

  fail Fault { problem: :malformed_form, offset }
}

// A number is kept as its digits, with no leading zeros, so that it can be of any size.
fn read_label(edit input: Scanner) -> Text? {
  is_exact = input.eat("=")
  word = try read_name(edit input)
  if not is_exact { return (try Category.from_name(word)).name }
  if not word.bytes.all(byte => byte.is_digit()) { return none }
  digits = word[word.skip(0, "0")..]
  if digits.is_empty() { "=0" } else { "={digits}" }
}

// A < that begins no tag is text, as in "a < b" or "<3". But one that touches a letter or a slash
// is taken for a mistyped tag, which a reader shouldn't see.
fn read_after_angle(edit input: Scanner, offset: Size) -> Token fails Fault {
  var ahead = input
  _ = ahead.eat_chars_while(is_default_ignorable)
  looks_like_tag = ahead.peek() is some(next) and (next == '/' or unicode.is_letter(next))
  if read_tag(edit ahead, offset) is some(tag) {
    input = ahead
    return :tag(tag)
  }

  if looks_like_tag { fail Fault { problem: :malformed_tag, offset } }
  :text("<")
}

fn read_tag(edit input: Scanner, offset: Size) -> Tag? {
  starts_with_space = input.peek() is some(first) and first.is_space()
  skip_spaces(edit input)
  is_closing = input.eat("/")
  name = try read_name(edit input)
  shape: Shape = if is_closing { :close } else if input.eat("/") { :object } else { :open }

  // With no slash to mark it as a tag, this is prose, as in "<< oui >>".
  if shape is :open and starts_with_space { return none }

  skip_spaces(edit input)
  if input.eat(">") { Tag { shape, name, offset } } else { none }
}

// Translation tools often add spaces around a name, which don't change its meaning. Nor do
// characters that a translator can't see, such as direction marks and soft hyphens.
fn read_name(edit input: Scanner) -> Text? {
  skip_spaces(edit input)
  written = input.eat_chars_while(c => is_name_char(c) or is_default_ignorable(c))
  name: Text = if written.is_ascii() {
    written
  } else {
    unicode.split_where(written, is_default_ignorable).join("")
  }

  skip_spaces(edit input)
  if is_name(name) { name } else { none }
}

fn skip_spaces(edit input: Scanner) {
  _ = input.eat_chars_while(c => c.is_space() or is_default_ignorable(c))
}

// A backslash reaches past invisible characters, which are kept. One that escapes nothing stands
// for itself, as in C:\Users.
fn read_after_backslash(edit input: Scanner, is_in_form: Bool) -> Text {
  claim match up_to_sign(old input.rest, is_in_form) {
    some(shown) => result.bytes == shown and (old input.rest).bytes == shown + input.rest.bytes
    none => result == `\` and input.rest == old input.rest
  }

  var ahead = input, text = ""
  while ahead.next() is some(c) {
    invariant input.rest.bytes == text.bytes + ahead.rest.bytes
    invariant up_to_sign(input.rest, is_in_form)
      == if up_to_sign(ahead.rest, is_in_form) is some(more) {
        some(text.bytes + more)
      } else {
        none
      }

    text.push_char(c)
    if c is '<' | '>' | '{' | '}' | '\\' or (is_in_form and c is '#' | '＃') {
      input = ahead
      return text
    }

    if not is_default_ignorable(c) { break }
  }

  `\`
}
