// Splits a translation into text and tags. It knows nothing of what the programmer declared.

import scan { Scanner }
import unicode { is_default_ignorable }
import ./problem { Fault, Problem }

// These are written <name>, </name>, <name/> and {name}.
pub type Form = open | close | object | value

// The offset is where the tag starts in the translation, in bytes.
pub data Tag { form: Form, name: Text, offset: Size }

pub type Token = text(Text) | tag(Tag)

const special = ascii_set(`<{}\`)
const escapable = ascii_set(`<>{}\`)

pub fn Tag.fault(self, take problem: Problem) -> Fault { Fault { problem, offset: @offset } }

pub fn is_name(name: Str) -> Bool {
  name.chars.first() is some(first) and can_start_name(first) and name.chars.all(is_name_char)
}

// Any script counts, so that a tag whose name or number was translated is reported by that name.
fn can_start_name(c: Char) -> Bool { unicode.is_letter(c) or unicode.is_digit(c) or c == '_' }

// Many scripts write their vowels as marks. One at the start would belong to the sign before it.
fn is_name_char(c: Char) -> Bool {
  is_mark = unicode.category(c) is :nonspacing_mark | :spacing_mark
  (can_start_name(c) or is_mark) and not is_default_ignorable(c)
}

pub fn tokenize(source: Str) -> List<Token> fails Fault {
  claim terminates

  var input = scan.new(source), tokens = List<Token>()
  while not input.is_at_end() { tokens.push(read_token(edit input)) }
  tokens
}

fn read_token(edit input: Scanner) -> Token fails Fault {
  claim if succeeds and old input.remaining() > 0 { input.remaining() < old input.remaining() }
  claim if succeeds and result is :tag(tag) { tag.offset == old input.offset() }

  // Text is just what was written, apart from the backslash of an escape.
  claim if succeeds and result is :text(text) {
    (old input.rest).bytes == text.bytes + input.rest.bytes
      or (text is "<" | ">" | `{` | `}` | `\`
        and (old input.rest).bytes == ['\\'] + text.bytes + input.rest.bytes)
  }

  offset = input.offset()
  if input.eat("<") { return read_after_angle(edit input, offset) }
  if input.eat(`\`) { return :text(read_after_backslash(edit input)) }
  if input.eat(`{`) {
    if read_name(edit input) is some(name) and input.eat(`}`) {
      return :tag(Tag { form: :value, name, offset })
    }

    fail Fault { problem: :malformed_value, offset }
  }

  // This is usually the end of a value that lost its first brace, whose name a reader would see.
  if input.eat(`}`) { fail Fault { problem: :malformed_value, offset } }

  :text(input.eat_until_one_of(special))
}

// A < that begins no tag is text, as in "a < b" or "<3". But one that touches a letter or a slash
// is taken for a mistyped tag, which a reader shouldn't see.
fn read_after_angle(edit input: Scanner, offset: Size) -> Token fails Fault {
  var ahead = input
  _ = ahead.eat_chars_while(is_default_ignorable)
  looks_like_tag = ahead.peek() is some(next) and (next == '/' or unicode.is_letter(next))
  if read_tag(edit ahead, offset) is some(tag) {
    input = ahead
    return :tag(tag)
  }

  if looks_like_tag { fail Fault { problem: :malformed_tag, offset } }
  :text("<")
}

fn read_tag(edit input: Scanner, offset: Size) -> Tag? {
  starts_with_space = input.peek() is some(first) and first.is_space()
  skip_spaces(edit input)
  is_closing = input.eat("/")
  name = try read_name(edit input)
  form: Form = if is_closing { :close } else if input.eat("/") { :object } else { :open }

  // With no slash to mark it as a tag, this is prose, as in "<< oui >>".
  if form is :open and starts_with_space { return none }

  skip_spaces(edit input)
  if input.eat(">") { Tag { form, name, offset } } else { none }
}

// Translation tools often add spaces around a name, which don't change its meaning. Nor do
// characters that a translator can't see, such as direction marks and soft hyphens.
fn read_name(edit input: Scanner) -> Text? {
  skip_spaces(edit input)
  written = input.eat_chars_while(c => is_name_char(c) or is_default_ignorable(c))
  name = unicode.split_where(written, is_default_ignorable).join("")
  skip_spaces(edit input)
  if is_name(name) { name } else { none }
}

fn skip_spaces(edit input: Scanner) {
  _ = input.eat_chars_while(c => c.is_space() or is_default_ignorable(c))
}

// A backslash that escapes nothing stands for itself, as in C:\Users.
fn read_after_backslash(edit input: Scanner) -> Text {
  if input.peek_byte() is some(byte) and escapable.has(byte) {
    _ = input.next()
    return "{Char(byte)}"
  }

  `\`
}
