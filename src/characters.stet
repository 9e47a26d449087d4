// Which characters a reader can see, which of those make words, and which can be in a name.

import unicode

// Unicode counts these as symbols or letters, though nothing is drawn for them: the braille blank,
// the stand-in for a lost object, two blank hieroglyphs and the null notehead.
const drawn_blank: List<Char> = ['\u{2800}', '\u{fffc}', '\u{13441}', '\u{13442}', '\u{1d159}']

// A mark such as an accent doesn't count, since it's drawn on its neighbor and has no width.
pub fn is_visible(c: Char) -> Bool {
  not (c.is_space()
    or drawn_blank.has(c)
    or unicode.is_default_ignorable(c)
    or unicode.category(c) is :control | :format | :nonspacing_mark | :enclosing_mark)
}

// A few letters draw nothing, such as the Hangul fillers.
pub fn is_word_char(c: Char) -> Bool {
  (unicode.is_letter(c) or unicode.is_digit(c)) and is_visible(c)
}

pub fn is_name(name: Str) -> Bool {
  name.chars.first() is some(first) and can_start_name(first) and name.chars.all(is_name_char)
}

// Any script counts, so that a tag whose name or number was translated is reported by that name.
fn can_start_name(c: Char) -> Bool { unicode.is_letter(c) or unicode.is_digit(c) or c == '_' }

// Many scripts write their vowels as marks. One at the start would belong to the sign before it.
pub fn is_name_char(c: Char) -> Bool {
  is_mark = unicode.category(c) is :nonspacing_mark | :spacing_mark
  (can_start_name(c) or is_mark) and not unicode.is_default_ignorable(c)
}
