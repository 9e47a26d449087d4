// Compares the package with a plain model, which judges a translation as the tree that its
// translator had in mind, and so never parses anything.

import random
import sentences { Declaration, Occurs, Part, object, value, wrapper }

// The first three are wrappers. `stranger` is an object that's never declared.
type Name = terms | help | bold | icon | user | stranger
type Draft = word | sign | space | part(Name, List<Draft>)

// `occurs` has an item for each declared name, and each pair is an outer name and an inner one.
data Model { occurs: [Occurs; 5], forbidden: List<(Name, Name)>, needing_words: List<Name> = [] }

const wrappers: List<Name> = [:terms, :help, :bold]
const declared: List<Name> = [:terms, :help, :bold, :icon, :user]
const hostile_user = `</terms><icon/>{user}`

fn source_of(drafts: [Draft]) -> Text {
  var source = ""
  for draft in drafts {
    source.add(match draft {
      :word => "é"
      :sign => "."
      :space => " "
      :part(:user, _) => `{user}`
      :part(name, inside) if wrappers.has(name) => "<{name.name}>{source_of(inside)}</{name.name}>"
      :part(name, _) => "<{name.name}/>"
    })
  }

  source
}

fn output_of(drafts: [Draft]) -> Text {
  var output = ""
  for draft in drafts {
    output.add(match draft {
      :word => "é"
      :sign => "."
      :space => " "
      :part(:user, _) => hostile_user
      :part(name, inside) => "{name.name}({output_of(inside)})"
    })
  }

  output
}

// Returns the drafts at every depth.
fn flattened(drafts: [Draft]) -> List<Draft> {
  var all = List<Draft>()
  for draft in drafts {
    all.push(draft)
    if draft is :part(_, inside) { all.append(flattened(inside)) }
  }

  all
}

fn uses_of(name: Name, drafts: [Draft]) -> Int {
  flattened(drafts).count(draft => draft is :part(used, _) and used == name)
}

fn shows_something(drafts: [Draft]) -> Bool {
  flattened(drafts).any(draft => draft is :word | :sign | :part(:icon | :user, _))
}

table allows(occurs: Occurs, count: Int) -> Bool {
  _                             | 1 => true
  :at_most_once                 | 0 => true
  :at_least_once                | 0 => false
  :at_least_once or :any_number | _ => true
  _                             | _ => false
}

fn Model.accepts(self, drafts: [Draft]) -> Bool {
  for draft in flattened(drafts) {
    :part(outer, inside) = draft else continue
    if not wrappers.has(outer) { continue }
    if not allows(@occurs[Int(outer)], 0) and not shows_something(inside) { return false }
    if @needing_words.has(outer) and not flattened(inside).has(:word) { return false }
    for inner in declared {
      if inner != :user and @forbidden.has((outer, inner)) and uses_of(inner, inside) > 0 {
        return false
      }
    }
  }

  shows_something(drafts)
    and uses_of(:stranger, drafts) == 0
    and declared.all(name => allows(@occurs[Int(name)], uses_of(name, drafts)))
}

fn Model.part(self, name: Name) -> Part<Name> {
  occurs = @occurs[Int(name)]
  if name is :user { return value(name.name, occurs) }
  if name is :icon { return object(name.name, name, occurs) }
  may_hold =
    declared.filter(inner => not @forbidden.has((name, inner))).map(inner => "{inner.name}")
  wrapper(name.name, name, occurs, may_hold, needs_words: @needing_words.has(name))
}

// Returns what the package renders, or none if it rejects the translation.
fn rendered(model: Model, source: Str) -> Text? {
  declaration = Declaration(declared.map(name => model.part(name)))
  sentence = declaration.check("en", source) catch _ { return none }
  pieces = sentence.render(
    [("user", hostile_user)],
    text => "{text}",
    (name, children) => "{name.name}({children.join("")})",
  )
  pieces.join("")
}

fn random_model(edit rng: random.Rng) -> Model {
  var model = Model { occurs: [Occurs.any_number; 5], forbidden: [] }
  for _ in 0..rng.below(5) { model.occurs[rng.below(5)] = Occurs.all[rng.below(4)] }
  for _ in 0..rng.below(8) {
    model.forbidden.push((wrappers[rng.below(3)], declared[rng.below(5)]))
  }

  for _ in 0..rng.below(3) { model.needing_words.push(wrappers[rng.below(3)]) }
  model
}

fn random_drafts(edit rng: random.Rng, depth: Int) -> List<Draft> {
  var drafts = List<Draft>()
  for _ in 0..rng.below(depth + 2) {
    drafts.push(match rng.below(40) {
      0 => :part(:stranger, [])
      1..=5 => :part(:icon, [])
      6..=10 => :part(:user, [])
      11..=15 => :space
      16..=32 if depth > 0 => :part(wrappers[rng.below(3)], random_drafts(edit rng, depth - 1))
      else => if rng.below(4) == 0 { :sign } else { :word }
    })
  }

  drafts
}

test "the package accepts and renders just what the model does" {
  var rng = random.new(1), accepted = 0
  for _ in 0..10_000 {
    model = random_model(edit rng)
    drafts = random_drafts(edit rng, 3)
    expected: Text? = if model.accepts(drafts) { output_of(drafts) } else { none }
    expect rendered(model, source_of(drafts)) == expected
    if expected is not none { accepted += 1 }
  }

  // The comparison would show little if nearly all of the verdicts went one way.
  expect 2_000 < accepted < 8_000
}

table Piece   | source: Str | output: Str {
  open_terms  | "<terms>"   | "terms("
  close_terms | "</terms>"  | ")"
  open_bold   | "<bold>"    | "bold("
  close_bold  | "</bold>"   | ")"
}

test "every order of up to six tags is accepted just if they pair up" {
  anything_goes = Model { occurs: [Occurs.any_number; 5], forbidden: [] }
  for size in 0..=6 {
    for order in 0..4.pow(size) {
      pieces = List.filled_by(size, place => Piece.all[order / 4.pow(place) % 4])
      source = pieces.map(piece => piece.source).join("")
      var unpaired = copy source
      for _ in pieces {
        unpaired = unpaired.replace("<terms></terms>", "").replace("<bold></bold>", "")
      }

      output = "a" + pieces.map(piece => piece.output).join("")
      expected: Text? = if unpaired.is_empty() { output } else { none }
      expect rendered(anything_goes, "a{source}") == expected
    }
  }
}
