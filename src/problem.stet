// What can be wrong with a translation, in words that can be passed on to its translator.

import ./languages { Category }
import ./rules { Kind }

// Each Text is the name of a part, unless a comment says otherwise.
//
// Callers match on these names, so two have to stay though they're misleading:
// - `wrong_form` has nothing to do with a plural's forms. A part was written as another kind, such
//   as <name/> for a value, and the Kind is the one that it was declared as.
// - `never_closed` is a wrapper that's still open when one around it closes, as b is in
//   <a><b></a></b>, and says "expected </b>". It's `open_at_end` that says "<b> is never closed".
pub type Problem =
  | malformed_tag
  | malformed_value
  | malformed_plural
  | malformed_form
  | fullwidth_number_sign
  | unclosed_plural(Text)
  | form_given_twice(Text)  // A label.
  | undeclared(Text)
  | wrong_form(Text, Kind)  // It's written as another kind of part.
  | no_plural_rule(Text)    // A language.
  | needs_form(Text, Category)
  | never_closed(Text)  // It's still open when a wrapper around it closes.
  | open_at_end(Text)   // It's still open when the translation ends.
  | never_opened(Text)
  | crosses_form(Text)
  | blank
  | sometimes_blank
  | empty(Text)
  | wordless(Text)
  | missing(Text, Kind)
  | missing_from_form(Text, Kind, Text)  // The form's label comes last.
  | repeated(Text)
  | not_allowed_inside(Text, Text)  // The inner part comes first.

// A problem, and the offset in bytes of where it is, unless it's about the whole translation.
pub data Fault { problem: Problem, offset: Size? = none }

pub Problem is Shown {
  fn text(self) -> Text {
    match self {
      :malformed_tag => `expected <name>, </name> or <name/>, or \< for the sign itself`
      :malformed_value => `expected {name}, or \{ or \} for the brace itself`
      :malformed_plural =>
        `expected {name} or {name, plural, one {…} other {…}}, or \{ for the brace itself`
      :malformed_form => `expected the plural's last }, or a label and then {…}. `
        + "A label is zero, one, two, few, many, other, or = and a whole number"
      :fullwidth_number_sign => `expected # for the count, or \＃ for the sign itself`
      :unclosed_plural(name) => "the plural of '{name}' is never closed"
      :form_given_twice(label) => "the form '{label}' is given twice"
      :undeclared(name) => "this sentence has no part named '{name}'"
      :wrong_form(name, kind) => "'{name}' has to be written as {written(name, kind)}"
      :no_plural_rule(language) => "no plural rule is known for '{language}'"
      :needs_form(name, form) => "the plural of '{name}' needs the form '{form.name}'"
      :never_closed(name) => "expected </{name}>"
      :open_at_end(name) => "<{name}> is never closed"
      :never_opened(name) => "</{name}> has no open <{name}> to close"
      :crosses_form(name) => "<{name}> has to open and close in the same form"
      :blank => "the translation is blank"
      :sometimes_blank => "the translation is blank in some of its forms"
      :empty(name) => "<{name}> is required, but has nothing visible inside it"
      :wordless(name) => "<{name}> needs words of its own inside it"
      :missing(name, kind) => "{written(name, kind)} is required, but is missing"
      :missing_from_form(name, kind, label) =>
        "{written(name, kind)} is required, but is missing from the form '{label}'"
      :repeated(name) => "'{name}' may only be used once"
      :not_allowed_inside(inner, outer) => "'{inner}' can't go inside <{outer}>"
    }
  }
}

fn written(name: Str, kind: Kind) -> Text {
  match kind {
    :wrapper => "<{name}>…</{name}>"
    :object => "<{name}/>"
    :value | :count => "\{{name}}"
  }
}
