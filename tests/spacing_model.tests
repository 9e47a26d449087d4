// Compares single spacing with a plain model, which edits the output of an ordinary sentence.

import sentences { Declaration, Part, Sentence, object, value, wrapper }

// In the model's input, a value's own space is written as an underscore.
const in_a_run = ascii_set(" \t\r\n[]_")
const spacing = ascii_set(" \t\r\n")

fn model(output: Str) -> Text {
  var spaced = "", start = 0
  while start < output.size {
    end = max(output.bytes.skip(start, in_a_run), start + 1)
    run = output[start..end]
    gets_space = start > 0 and end < output.size and not run.has('_')
    outermost = List
      .filled_by(run.size, at => at)
      .filter(at => spacing.has(run[at]))
      .min_by(at => (run[..at].count("[") - run[..at].count("]"), at))
    for at, byte in run.bytes {
      if gets_space and outermost == at { spaced.add(" ") }
      if not spacing.has(byte) { spaced.push_char(Char(byte)) }
    }

    start = end
  }

  spaced.replace("_", " ")
}

fn output_of(sentence: Sentence<Text>, own_space: Str) -> Text {
  (leading, trailing) = ("{own_space}l", "t{own_space}{own_space}")
  pieces = sentence.render(
    [("empty", ""), ("leading", leading), ("trailing", trailing)],
    text => if text.is_empty() { panic("a piece of text is never empty") } else { "{text}" },
    (name, children) => if name == "i" { "@" } else { "[{children.join("")}]" },
  )

  pieces.join("")
}

fn parts() -> List<Part<Text>> {
  [
    wrapper("b", "b", occurs: :any_number, may_hold: ["b", "i"]),
    object("i", "i", occurs: :any_number),
    value("empty", occurs: :any_number),
    value("leading", occurs: :any_number),
    value("trailing", occurs: :any_number),
  ]
}

// Tries every translation that's made of `size` pieces, and returns how many were accepted.
fn compare_all(pieces: [Str], size: Int) -> Int {
  (ordinary, spaced) = (Declaration(parts()), Declaration(parts(), single_spaced: true))
  var accepted = 0
  for code in 0..pieces.size.pow(size) {
    source = List.filled_by(size, at => pieces[code / pieces.size.pow(at) % pieces.size]).join("")
    sentence = ordinary.check("en", source) catch expected {
      expect spaced.check("en", source) fails rejection and rejection == expected
      continue
    }

    expect output_of(spaced.check("en", source), " ") == model(output_of(sentence, "_"))
    accepted += 1
  }

  accepted
}

test "every short mix of words, spacing and parts is checked as before, and spaced as in the model" {
  pieces = ["x", " ", "\r\n\t", "<b>", "</b>", "<i/>", `{empty}`, `{leading}`, `{trailing}`]
  expect compare_all(pieces, each(1..=5)) > 0
}

test "every longer mix of words, spaces and wrappers is checked and spaced as in the model" {
  expect compare_all(["x", " ", "<b>", "</b>"], each(6..=9)) > 100
}
