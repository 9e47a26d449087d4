#!/bin/sh
# Proves, releases and runs new projects that use the package. A caller's release proves some of the
# package's claims again, with its own types and functions, so it can fail where the package's passes.
set -eu

package=$PWD
scratch=$(mktemp -d)
trap 'rm -rf "$scratch"' EXIT

# Prints the block of Stet code in README.md that has the text $1.
example() {
  awk -v wanted="$1" '
    /^```$/ && index(block, wanted) { printf "%s", block }
    /^```/ { block = ""; next }
    { block = block $0 "\n" }
  ' "$package/README.md"
}

# Makes a project of the program that the function $1 prints, and expects its release to print $2.
expect_released() (
  stet new "$scratch/$1" tool empty
  cd "$scratch/$1"
  stet add "$package" local/sentences
  "$1" > src/main.stet
  stet prove
  stet release
  out/main > printed 2>&1
  printf '%s\n' "$2" | diff - printed
)

first_example() { example 'fn main'; }

expect_released first_example "$(sed -n '/^    rejected/,/^$/s/^    //p' README.md)"

only_checking() {
  cat <<'END'
import local/sentences { Declaration, wrapper }

fn main() {
  Console.print(Declaration<Int>([wrapper("terms", 1)]).check("en", "<terms>Hi</terms>").language)
}
END
}

expect_released only_checking en

# This says both of the things that README.md offers in place of `must not panic`.
wary_of_panics() {
  cat <<'END'
must only panic explicitly

import local/sentences { Declaration, wrapper }

fn is_accepted(declaration: Declaration<Int>, source: Str) -> Bool {
  claim never panics

  _ = declaration.check("en", source) catch _ { return false }
  true
}

fn main() {
  Console.print("{is_accepted(Declaration<Int>([wrapper("terms", 1)]), "<terms>Hi</terms>")}")
}
END
}

expect_released wary_of_panics true

# Prints a function named $1 that runs the statements on standard input, and shows their `pieces`.
showing() {
  printf '\nfn %s() {\n' "$1"
  sed 's/^./  &/'
  printf '  html: Html = "{pieces}"\n  Console.print(html.text())\n}\n'
}

other_examples() {
  first_example | sed -e '/^const catalog/,/^$/d' -e '/^fn main/,$d' \
    -e 's/{ Declaration, object,/{ Category, Count, Declaration, PluralRule, count,/'
  example 'fn turkish' | grep '^fn'
  example 'counts = ' | showing plurals
  example 'fn turkish' | grep -v '^fn' | showing own_rule
  example 'single_spaced: true' | showing single_spacing
  printf '\nfn main() {\n  plurals()\n  own_rule()\n  single_spacing()\n}\n'
}

expect_released other_examples "You have <a href='/inbox'>1,200 messages</a>.
bir ileti
Dear Ann, read <a href='/terms'>our terms</a>"

# This varies all that a caller supplies. Its element can't be copied, it has several plural rules,
# and its functions use ports, can fail and have guards.
unusual_caller() {
  cat <<'END'
import local/sentences { Category, Count, Declaration, PluralRule, count, wrapper }

unique type Widget { scale: F64 }
data Unprintable {}

fn by_last_digit(number: Int) -> Category { Category.all[number.floor_mod(10) / 2] }

fn one_for(number: Int, special: Int) -> Category { if number == special { :one } else { :other } }

fn main() {
  rules: Map<Text, PluralRule> = Map.of_pairs([
    ("xx", PluralRule { forms: [], pick: by_last_digit }),
    ("yy", PluralRule { forms: [:one], pick: one_for(_, 3) }),
  ])

  declaration = Declaration<Widget>([wrapper("w", Widget { scale: 1.5 }), count("n")], rules, true)
  sentence = declaration.choose(
    ["yy", "xx"],
    _ => `<w>{n, plural, other {# a}}</w>`,
    rejection => Console.print(rejection.language),
  )

  pieces = sentence.render(
    [],
    text => if text.is_ascii() { "{text}" } else { fail Unprintable {} },
    (widget, children) => "{children[0]} at {widget.scale}",
    [Count { name: "n", number: 3 }],
  )

  Console.print(pieces.join(""))
}
END
}

expect_released unusual_caller "yy
3 a at 1.5"
