// The text, tags and plurals that a translation is parsed into, and helpers for going through them.

import ./problem { Fault, Problem }

// These are written <name>, </name>, <name/> and {name}.
pub type Shape = open | close | object | value

// The offset is where the tag starts in the translation, in bytes.
pub data Tag { shape: Shape, name: Text, offset: Size }

// A plural's opening brace, or a # in one of its forms. They share one name, so that a long name
// and many #s can't fill the memory.
pub data CountUse { name: Frozen<Text>, offset: Size }

// A label such as "few" or "=0", where it starts, and the index of its plural's token.
pub data PluralForm { label: Text, offset: Size, plural: Size }

// Plurals are kept flat, as wrappers are, so that nothing has to recurse however deep they go.
pub type Token =
  | text(Text)
  | tag(Tag)
  | number(CountUse)
  | plural(CountUse)
  | form(PluralForm)
  | form_end(Size)  // This and the next have the index of the token that they end.
  | plural_end(Size)

pub fn Tag.fault(self, take problem: Problem) -> Fault { Fault { problem, offset: @offset } }

pub fn CountUse.fault(self, take problem: Problem) -> Fault { Fault { problem, offset: @offset } }

pub fn PluralForm.fault(self, take problem: Problem) -> Fault { Fault { problem, offset: @offset } }

pub fn form_at(tokens: [Token], at: Int) -> read PluralForm {
  :form(form) = tokens[at] else panic("a form starts here")
  form
}

pub fn is_first_form(tokens: [Token], at: Int) -> Bool { form_at(tokens, at).plural + 1 == at }

// Takes back what was saved when the plural or form that's now ending began.
pub fn end_block<T>(edit saved: List<T>) -> T {
  saved.pop() else panic("a plural or a form starts before it ends")
}
