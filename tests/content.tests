import sentences { Declaration, Part, object, value, wrapper }
import unicode
import ./helpers { Element, accepts_char, every_char, problem_with }

const parts: List<Part<Element>> = [
  wrapper("terms", :link("/terms"), may_hold: ["b", "icon"]),
  wrapper("b", :bold, occurs: :any_number),
  object("icon", :icon, occurs: :any_number),
  value("name", occurs: :any_number),
]

const blanks: List<Text> = [
  "",
  " \t\n",
  "\u{a0}\u{3000}",
  "\u{200b}\u{200f}",
  "\u{3164}",
  "\u{2800}",
  "\u{7}",
  "<b> </b>",
]

test "a required link can't be hidden by leaving it blank" {
  expect problem_with("Read <terms>{each(blanks)}</terms> this", parts) == :empty("terms")
}

test "an accent on the word before a required link doesn't fill it" {
  expect problem_with("Confidentialite<terms>\u{301}</terms>", parts) == :empty("terms")
}

test "words, a value or an object can fill a required link" {
  content = each("a", "→", `{name}`, "<icon/>", "<b>a</b>", "<b></b>a", "a<b></b>")
  expect problem_with("<terms>{content}</terms>", parts) is none
}

test "one letter, digit or sign is enough to fill a link, even among blanks" {
  visible = each("Z", "7", ".", "-", `\<`, `\\`, "é", "規", "ש", "٣", "€", "🙂")
  blank = each(blanks)
  expect problem_with("<terms>{blank}{visible}{blank}</terms>", parts) is none
}

test "a blank translation is rejected, even if nothing is required" {
  expect problem_with(each(blanks), [wrapper("b", :bold, occurs: :any_number)]) == :blank
}

// The proofs take the package's word for what's visible, so this judges it another way, by width.
fn can_be_clicked(c: Char) -> Bool {
  // The blocks of Korean vowels and finals are listed with no width, but are drawn even alone.
  has_width = unicode.char_width(c) > 0 or c is '\u{1160}'..='\u{11ff}' | '\u{d7b0}'..='\u{d7ff}'
  is_drawn_blank = c is '\u{2800}' | '\u{fffc}' | '\u{13441}' | '\u{13442}' | '\u{1d159}'
  has_width and not (c.is_space() or unicode.is_default_ignorable(c) or is_drawn_blank)
}

test "a character fills a required link just if it gives a reader something to click" {
  declaration = Declaration(parts)
  misjudged =
    every_char().filter(c => accepts_char(declaration, "a<terms>◦</terms>", c) != can_be_clicked(c))
  expect misjudged == []
}
