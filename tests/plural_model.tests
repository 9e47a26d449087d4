// Compares the package with a plain model of plurals, which lists every reading of a translation
// and checks each as a translation of its own.

import random
import sentences { Count, Declaration, Occurs, Part, Problem, count, object, value, wrapper }

type Draft = piece(Text) | wrapped(Text, List<Draft>) | plural(Text, List<Form>)
data Form { label: Text, inside: List<Draft> }

const names: List<Text> = ["a", "b", "i", "v"]

// A # is padded to the width of the {n} that stands for it in a reading.
const sign = "#  "

fn source_of(drafts: [Draft]) -> Text {
  var source = ""
  for draft in drafts {
    match draft {
      :piece(text) => source.add(text)
      :wrapped(name, inside) => source.add("<{name}>{source_of(inside)}</{name}>")
      :plural(name, forms) => {
        source.add("\{{name},plural,")
        for form in forms { source.add("{form.label}\{{source_of(form.inside)}}") }
        source.add("}")
      }
    }
  }

  source
}

// A form that a reading takes, with its own source and that of its whole plural.
data Taken { label: Text, column: Int, source: Text, plural: Text }

// The text has spaces in place of what was left out, so that each tag keeps its column.
data Reading { text: Text = "", taken: List<Taken> = [] }

fn followed_by(readings: [Reading], text: Str) -> List<Reading> {
  readings.map(reading => Reading { ..reading, text: reading.text + text })
}

fn readings_of(drafts: [Draft], before: [Reading]) -> List<Reading> {
  var readings = copy before
  for draft in drafts {
    readings = match draft {
      :piece(text) => followed_by(readings, text.replace(sign, `{n}`))
      :wrapped(name, inside) =>
        followed_by(readings_of(inside, followed_by(readings, "<{name}>")), "</{name}>")
      :plural(_, forms) => readings_of_plural(source_of([draft]), forms, readings)
    }
  }

  readings
}

fn readings_of_plural(plural: Str, forms: [Form], before: [Reading]) -> List<Reading> {
  start = before[0].text.size
  var readings = List<Reading>(), skipped = `{n,plural,`.size
  for Form { label, inside } in forms {
    taken = Taken { label, column: start + skipped + 1, source: source_of(inside), plural }
    skipped += label.size + 1
    for reading in readings_of(inside, followed_by(before, " ".repeat(skipped))) {
      text = reading.text.pad_end(start + plural.size)
      readings.push(Reading { text, taken: reading.taken + [taken] })
    }

    skipped += taken.source.size + 1
  }

  readings
}

data Finding { problem: Problem, column: Int? }

fn finding_for(source: Str, declaration: Declaration<Text>) -> Finding? {
  _ = declaration.check("ja", source) catch rejection {
    return Finding { problem: rejection.problem, column: rejection.position?.column }
  }

  none
}

fn rank(finding: Finding) -> (Int, Int, Int) {
  column = finding.column else 0
  match finding.problem {
    :blank => (0, 0, 0)
    :empty(_) => (1, column, 0)
    :wordless(_) => (1, column, 1)
    :repeated(_) => (2, column, 0)
    :missing(name, _) => (3, names.find(name) else panic("it was declared"), 0)
    :not_allowed_inside(_, _) => (4, column, 0)
    else => panic("a draft has no other kind of mistake")
  }
}

fn has_part(source: Str, name: Str) -> Bool {
  source.contains("<{name}") or source.contains("\{{name}}")
}

fn expected_finding(drafts: [Draft], declaration: Declaration<Text>) -> Finding? {
  readings = readings_of(drafts, [Reading {}])
  findings = readings.filter_map(reading => finding_for(reading.text, declaration))
  first = try findings.min_by(rank)
  if 0 < findings.count(finding => finding.problem is :blank) < readings.size {
    return Finding { problem: :sometimes_blank, column: none }
  }

  :missing(name, kind) = first.problem else return first
  lacking = readings.filter(reading => not has_part(reading.text, name))
  if lacking.size == readings.size { return first }
  suspects = lacking
    .flat_map(reading => reading.taken)
    .filter(form => has_part(form.plural, name) and not has_part(form.source, name))
  blamed = suspects.min_by(form => form.column) else panic("some form lacks it")
  Finding { problem: :missing_from_form(name, kind, blamed.label), column: blamed.column }
}

fn output_of(drafts: [Draft], n: Int, k: Int, innermost: Int) -> Text {
  var output = ""
  for draft in drafts {
    output.add(match draft {
      :piece("<i/>") => "i()"
      :piece(text) => text.replace("#", "{innermost}").replace(`{n}`, "{n}").replace(`{v}`, "#")
      :wrapped(name, inside) => "{name}({output_of(inside, n, k, innermost)})"
      :plural(name, forms) => {
        number = if name == "n" { n } else { k }
        exact = forms.first_where(form => form.label == "={number}")
        other = forms.first_where(form => form.label == "other") else panic("it has other")
        output_of((exact else other).inside, n, k, number)
      }
    })
  }

  output
}

fn random_declaration(edit rng: random.Rng) -> Declaration<Text> {
  var parts: List<Part<Text>> = [count("n"), count("k")]
  for name in names {
    occurs = if rng.below(2) == 0 { Occurs.all[rng.below(4)] } else { Occurs.any_number }
    may_hold = names.filter(_ => rng.below(8) > 0)
    parts.push(match name {
      "v" => value(name, occurs)
      "i" => object(name, name, occurs)
      else => wrapper(name, name, occurs, may_hold, needs_words: rng.below(4) == 0)
    })
  }

  Declaration(parts)
}

fn random_drafts(edit rng: random.Rng, depth: Int, is_in_form: Bool) -> List<Draft> {
  var drafts = List<Draft>()
  for _ in 0..rng.below(3) {
    drafts.push(match rng.below(if depth > 0 { 20 } else { 10 }) {
      0..=1 => :piece("<i/>")
      2..=3 => :piece(`{v}`)
      4 => :piece(if is_in_form { sign } else { `{n}` })
      5 => :piece(" ")
      6..=9 => :piece("x")
      10..=13 => :wrapped(names[rng.below(2)], random_drafts(edit rng, depth - 1, is_in_form))
      else => random_plural(edit rng, depth - 1)
    })
  }

  drafts
}

fn random_plural(edit rng: random.Rng, depth: Int) -> Draft {
  var labels: List<Text> = ["other", "=0", "=1"]
  labels.truncate(rng.below(3) + 1)
  rng.shuffle(edit labels)
  forms = labels.map(label => Form { label, inside: random_drafts(edit rng, depth, true) })
  :plural(if rng.below(2) == 0 { "n" } else { "k" }, forms)
}

test "the package gives the model's verdict, reason, position and output" {
  var rng = random.new(each(1..=3)), accepted = 0, blamed_forms = 0
  for _ in 0..10_000 {
    declaration = random_declaration(edit rng)
    drafts = random_drafts(edit rng, 3, false) + random_drafts(edit rng, 2, false)
    source = source_of(drafts)
    expected = expected_finding(drafts, declaration)
    expect finding_for(source, declaration) == expected
    if expected?.problem is some(:missing_from_form(_, _, _)) { blamed_forms += 1 }
    if expected is not none { continue }

    accepted += 1
    sentence = declaration.check("ja", source)
    for numbers in 0..9 {
      (n, k) = (numbers / 3, numbers % 3)
      pieces = sentence.render(
        [("v", "#")],
        text => "{text}",
        (name, children) => "{name}({children.join("")})",
        counts: [Count { name: "n", number: n }, Count { name: "k", number: k }],
      )

      expect pieces.join("") == output_of(drafts, n, k, 0)
    }
  }

  // The comparison would show little if nearly all of the verdicts went one way.
  expect 2_000 < accepted < 8_000 and blamed_forms > 200
}
