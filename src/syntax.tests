// Writes text as it is, and each tag in square brackets.
fn outline(source: Str) -> Text {
  tokenize(source)
    .map(token => match token {
      :text(text) => text
      :tag(tag) => "[{tag.form} {tag.name}]"
    })
    .join("")
}

test "each form of tag is read" {
  expect outline(`Hi {name}, read <terms>this</terms> <icon/>`)
    == "Hi [value name], read [open terms]this[close terms] [object icon]"
  expect outline(`<0>{first_name}</условия>`) == "[open 0][value first_name][close условия]"
  expect tokenize("").is_empty()
}

test "spaces inside a tag don't matter" {
  expect outline(`<b >{ name }</ b>< /b>< br / >`)
    == "[open b][value name][close b][close b][object br]"
  expect outline("<br\u{a0}/>") == "[object br]"
}

test "signs that begin no tag are text" {
  source = each("a < b > c", "I <3 you", "<< oui >>", "<->", "<>", "<", "&lt;", `C:\Users`, `\`)
  expect outline(source) == source
}

test "a backslash makes a sign text" {
  expect outline(`\<b\> \{name\} \\<b>`) == `<b> {name} \[open b]`
}

test "any text can be written with backslashes" (text: Text) {
  escaped = text.replace(`\`, `\\`).replace("<", `\<`).replace(`{`, `\{`).replace(`}`, `\}`)
  expect outline(escaped) == text
}

test "a mistyped tag is refused where it starts" {
  tag = each("<b", "</b", "</>", "</b/>", "<my-link>", `<a href="https://example.com">`, "<é")
  expect tokenize("é {tag}") fails Fault { problem: :malformed_tag, offset: some(3) }
}

test "a mistyped value is refused where it starts" {
  value = each(`{`, `}`, `{}`, `{name`, `{first name}`, `{{name}}`, `{n, plural}`)
  expect tokenize("é {value}") fails Fault { problem: :malformed_value, offset: some(3) }
}
