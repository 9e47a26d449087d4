// Writes text as it is, and each other token in square brackets.
fn outline(source: Str) -> Text {
  tokenize(source)
    .map(token => match token {
      :text(text) => text
      :tag(tag) => "[{tag.shape} {tag.name}]"
      :number(count) => "[# {count.name}]"
      :plural(count) => "[plural {count.name}"
      :form(form) => "[{form.label}:"
      :form_end(_) | :plural_end(_) => "]"
    })
    .join("")
}

test "each shape of tag is read" {
  expect outline(`Hi {name}, read <terms>this</terms> <icon/>`)
    == "Hi [value name], read [open terms]this[close terms] [object icon]"
  expect outline(`<0>{first_name}</условия>`) == "[open 0][value first_name][close условия]"
  expect tokenize("").is_empty()
}

test "spaces inside a tag don't matter" {
  expect outline(`<b >{ name }</ b>< /b>< br / >`)
    == "[open b][value name][close b][close b][object br]"
  expect outline("<br\u{a0}/>") == "[object br]"
}

test "a tab or a line break inside a tag is a space" {
  space = each("\t", "\n", "\r\n")
  expect outline("<b{space}>\{{space}name}") == "[open b][value name]"
}

test "signs that begin no tag are text" {
  source = each("a < b > c", "I <3 you", "<< oui >>", "<->", "<>", "<", "&lt;", `C:\Users`, `\`)
  expect outline(source) == source
}

test "a near miss of a tag is text if it has no letter or slash straight after a <" {
  source = each("<0/", `<0 alt="x"/>`, "<_icon/", "< icon>", "＜icon/＞")
  expect outline(source) == source
}

test "a mark on a sign doesn't start a name" {
  crossed_out = "a <\u{338}b> c"
  expect outline(crossed_out) == crossed_out
}

test "an invisible character outside a tag is kept" {
  expect outline("\u{200f}<b>\u{200e}1 <\u{200e} 2") == "\u{200f}[open b]\u{200e}1 <\u{200e} 2"
}

test "a backslash makes a sign text" {
  expect outline(`\<b\> \{name\} \\<b>`) == `<b> {name} \[open b]`
}

test "any text can be written with backslashes" (text: Text) {
  escaped = text.replace(`\`, `\\`).replace("<", `\<`).replace(`{`, `\{`).replace(`}`, `\}`)
  expect outline(escaped) == text
}

test "a mistyped tag is refused where it starts" {
  tag = each("<b", "</b", "</>", "</b/>", "<my-link>", `<a href="https://example.com">`, "<é")
  expect tokenize("é {tag}") fails Fault { problem: :malformed_tag, offset: some(3) }
}

test "a mistyped value is refused where it starts" {
  value = each(`{`, `}`, `{}`, `{name`, `{first name}`, `{{name}}`, `{, plural}`)
  expect tokenize("é {value}") fails Fault { problem: :malformed_value, offset: some(3) }
}

test "a plural's forms can be empty, or hold anything" {
  expect outline(`a{n, plural, other {} =0 {<b>{v}</b>} one {it's '{k, plural, few {x}}'}}b`)
    == "a[plural n[other:][=0:[open b][value v][close b]][one:it's '[plural k[few:x]]']]b"
}

test "spaces and invisible characters matter only inside a form" {
  gap = each("", " ", "\r\n\t", "\u{a0}", "\u{200f}")
  expect outline(`{~n~,~plural~,~=~1~{~a~}~other~{}~}`.replace("~", gap))
    == "[plural n[=1:{gap}a{gap}][other:]]"
  expect outline(`{n, plu~ral, =1~2 {} o~ne {}}`.replace("~", "\u{ad}")) == "[plural n[=12:][one:]]"
}

test "a # is the innermost plural's count, and is special only in a form" {
  expect outline(`#\#{n, plural, one {a#\#\\#{k, plural, one {#}}#}}#\#`)
    == `#\#[plural n[one:a[# n]#\[# n][plural k[one:[# k]]][# n]]]#\#`
}

test "a label's number can have leading zeros, and be of any size" {
  expect outline(`{n, plural, =00 {} =010 {} =99999999999999999999 {}}`)
    == "[plural n[=0:][=10:][=99999999999999999999:]]"
}

test "only a plural can come after a name and a comma" {
  source = each(`{n, plural}`, `{n, select, a {b}}`, `{n, number}`, `{n, Plural, one {}}`, `{n,`)
  expect tokenize("é {source}") fails Fault { problem: :malformed_plural, offset: some(3) }
}

test "anything but a form is refused where a label should be" {
  rest = each(
    "offset:1 one",
    "One",
    "1",
    "=",
    "=-1",
    "=+1",
    "=1.5",
    "=1 2",
    "=1a",
    "=٣",
    "one two",
    ",",
    "<b>",
    "",
  )
  expect tokenize("\{n, plural, {rest}\{a}}") fails Fault {
    problem: :malformed_form,
    offset: some(12),
  }
}

test "a label can be used once in each plural" {
  expect tokenize(`{n, plural, =1 {} =01 {}}`) fails Fault {
    problem: :form_given_twice("=1"),
    offset: some(18),
  }

  expect outline(`{n, plural, one {{n, plural, one {} two {}}} two {}}`)
    == "[plural n[one:[plural n[one:][two:]]][two:]]"
}

test "of the plurals still open at the end, the innermost is refused where it starts" {
  expect tokenize(
    `{n, plural, one {{k, plural,` + each("", " ", ` one {a`, ` one {a}`, ` one {a} `)
  ) fails Fault { problem: :unclosed_plural("k"), offset: some(17) }
}

table Place | before: Str        | after: Str {
  outside   | ""                 | ""
  in_form   | `{n,plural,other{` | `}}`
}

// A plain model of the syntax outside plurals, or inside one form. It cuts out what's between two
// signs and then judges it, where the real reader scans forward. Each character of text is a token
// of its own.
fn model_tokens(written: Str, place: Place) -> List<Token> fails Fault {
  source = place.before + written
  var tokens = List<Token>(), at = Int(place.before.size)
  while source[at..].char_list() is [first, ..] {
    offset = Size(at)
    at += first.utf8_size()
    rest = source[at..]
    next = rest.char_list().first_where(c => c != '\u{200e}') else ' '
    if first is '<' | '{' {
      (inside, after) = if first == '<' { rest.cut('>') } else { rest.cut('}') }
      (shape, name) = if first == '<' {
        model_shape(inside)
      } else {
        (Shape.value, unicode.trim(inside))
      }

      if after is not none and is_model_name(name) {
        tokens.push(:tag(Tag { shape, name, offset }))
        at += inside.size + 1
        continue
      }
    }

    if place is :in_form and first is '#' | '＃' {
      if first == '＃' { fail Fault { problem: :fullwidth_number_sign, offset } }
      tokens.push(:number(CountUse { name: Frozen.of("n"), offset }))
      continue
    }

    if first is '{' | '}' { fail Fault { problem: :malformed_value, offset } }
    if first == '<' and next is 'é' | '/' { fail Fault { problem: :malformed_tag, offset } }
    is_escape = first == '\\'
      and (next is '<' | '>' | '{' | '}' | '\\' or (place is :in_form and next is '#' | '＃'))
    text = if is_escape { "{rest.cut_text("{next}").0}{next}" } else { "{first}" }
    for c in text.chars { tokens.push(:text("{c}")) }
    if is_escape { at += text.size }
  }

  tokens
}

fn model_shape(inside: Str) -> (Shape, Str) {
  trimmed = unicode.trim(inside)
  if trimmed.strip_prefix("/") is some(name) { return (:close, unicode.trim(name)) }
  if trimmed.strip_suffix("/") is some(name) { return (:object, unicode.trim(name)) }
  (:open, if inside.starts_with(trimmed) { trimmed } else { inside })
}

// The model only knows the characters that the tests below use.
fn is_model_name(name: Str) -> Bool { name != "" and name.chars.all(c => c is 'é' | '3' | '_') }

fn expect_read_as_model(written: Str, place: Place = :outside) {
  source = place.before + written + place.after
  expected = model_tokens(written, place) catch expected_fault {
    expect tokenize(source) fails fault and fault == expected_fault
    return
  }

  var found = List<Token>()
  for token in tokenize(source) {
    match token {
      :text(text) => for c in text.chars { found.push(:text("{c}")) }
      :plural(_) | :form(_) | :form_end(_) | :plural_end(_) if place is :in_form => {}
      else => found.push(token)
    }
  }

  expect found == expected
}

fn strings_of(alphabet: Str, size: Size) -> List<Text> {
  var strings: List<Text> = [""]
  for _ in 0..size {
    strings = strings.flat_map(start => alphabet.char_list().map(c => "{start}{c}"))
  }

  strings
}

test "every string of up to five characters is read as the model reads it" {
  for source in strings_of(`<>{}/\ é3-`, each(0..=5)) { expect_read_as_model(source) }
}

test "every tag with up to five characters inside is read as the model reads it" {
  for inside in strings_of("/ \u{a0}é3_-", each(0..=5)) {
    expect_read_as_model("é<{inside}> ")
    expect_read_as_model("é\{{inside}} ")
  }
}

// ＄ starts with the same bytes as ＃, and ﹟ is another lookalike. The space keeps a last
// backslash away from the form's brace.
test "every short mix of number signs and backslashes is read as the model reads it" {
  place = each(Place.all)
  for written in strings_of(`#＃＄﹟\<`, each(0..=5)) { expect_read_as_model("{written} ", place) }
}

test "every short mix of signs, backslashes and direction marks is read as the model reads it" {
  place = each(Place.all)
  for written in strings_of("#＃<>\\\u{200e} ", each(0..=5)) {
    expect_read_as_model("{written} ", place)
  }
}

// How a string is read, leaving out what nobody can see.
fn visible_reading(source: Str) -> Text {
  reading = outline(source) catch fault { return "refused: {fault.problem}" }
  unicode.split_where(reading, unicode.is_default_ignorable).join("")
}

const invisibles: List<Text> = [
  "\u{200e}",
  "\u{200b}",
  "\u{ad}",
  "\u{fe0f}",
  "\u{3164}",
  "\u{2066}\u{2069}",
]

fn expect_ignored_anywhere(invisible: Str, source: Str) {
  for (at, _) in unicode.char_indices(source) {
    expect visible_reading("{source[..at]}{invisible}{source[at..]}") == visible_reading(source)
  }
}

test "strings that look the same are read the same, wherever an invisible character is" {
  invisible = each(invisibles)
  for inside in strings_of("/ é3-", each(0..=3)) {
    for source in ["<{inside}>", "\{{inside}}"] { expect_ignored_anywhere(invisible, source) }
  }
}

test "an invisible character doesn't change how signs are read, outside a plural or in one" {
  (invisible, place) = (each(invisibles), each(Place.all))
  for written in strings_of(`<>{}/\#＃é`, each(0..=3)) {
    expect_ignored_anywhere(invisible, place.before + written + place.after)
  }
}
