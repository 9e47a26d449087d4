// Defines what it means for a translation to keep its rules. The checks are proved against these
// definitions, which are never run. They share only `is_visible` and `unicode` with the code.

import unicode
import ../src/characters { is_visible }
import ../src/rules { Kind, Rules }
import ../src/tokens { Shape, Tag, Token }

pub spec fn is_written_as(kind: Kind, shape: Shape) -> Bool {
  match kind {
    :wrapper => shape is :open | :close
    :object => shape is :object
    :value | :count => shape is :value
  }
}

pub spec fn is_declared(token: Token, rules: Rules) -> Bool {
  if token is :plural(count) | :number(count) {
    return rules.get(count.name.value)?.kind is some(:count)
  }

  :tag(tag) = token else return true
  rules.get(tag.name) is some(rule) and is_written_as(rule.kind, tag.shape)
}

pub spec fn has_only_declared(tokens: [Token], rules: Rules) -> Bool {
  every token in tokens { is_declared(token, rules) }
}

pub spec fn use_count(tokens: [Token], name: Str) -> Int {
  tokens.count(token => token is :tag(tag) and tag.name == name and tag.shape is not :close)
}

pub spec fn has_all_required(tokens: [Token], rules: Rules) -> Bool {
  every name, rule in rules {
    if rule.occurs is :once | :at_least_once { use_count(tokens, name) >= 1 }
  }
}

pub spec fn repeats_as_allowed(tokens: [Token], rules: Rules) -> Bool {
  every name, rule in rules {
    if rule.occurs is :once | :at_most_once { use_count(tokens, name) <= 1 }
  }
}

pub spec fn is_second_use(before: [Token], token: Token, rules: Rules) -> Bool {
  :tag(tag) = token else return false
  tag.shape is not :close and may_not_repeat(rules, tag.name) and use_count(before, tag.name) == 1
}

pub spec fn may_not_repeat(rules: Rules, name: Str) -> Bool {
  rules.get(name)?.occurs is some(:once | :at_most_once)
}

// How many wrappers of this name are still open after the tokens.
pub spec fn depth_after(tokens: [Token], name: Str) -> Int {
  tokens.count(token => token is :tag(tag) and tag.name == name and tag.shape is :open)
    - tokens.count(token => token is :tag(tag) and tag.name == name and tag.shape is :close)
}

pub spec fn may_follow(before: [Token], token: Token, rules: Rules) -> Bool {
  :tag(tag) = token else return true
  every outer, rule in rules {
    if tag.shape is :open | :object and depth_after(before, outer) > 0 {
      rule.may_hold.has(tag.name)
    }
  }
}

pub spec fn nests_as_allowed(tokens: [Token], rules: Rules) -> Bool {
  every at in 0..tokens.size { may_follow(tokens[..at], tokens[at], rules) }
}

// The wrappers that are open after the tokens, or none if a closing tag didn't match.
pub spec fn open_after(tokens: [Token]) -> [Text]? {
  last = tokens.last() else return []
  open = try open_after(tokens[..tokens.size - 1])
  :tag(tag) = last else return open
  match tag.shape {
    :open => open + [tag.name]
    :close => if open.last() == tag.name { open[..open.size - 1] } else { none }
    :object | :value => open
  }
}

// The index of each opening tag that's still open after the tokens, with the innermost last.
pub spec fn open_starts(tokens: [Token]) -> [Int] {
  claim every start in result { 0 <= start < tokens.size }

  last = tokens.last() else return []
  starts = open_starts(tokens[..tokens.size - 1])
  :tag(tag) = last else return starts
  match tag.shape {
    :open => starts + [tokens.size - 1]
    :close => starts[..max(starts.size - 1, 0)]
    :object | :value => starts
  }
}

pub spec fn lists_open_tags(tokens: [Token], tags: [Tag]) -> Bool {
  starts = open_starts(tokens)
  tags.size == starts.size and every depth, start in starts {
    tokens[start] is :tag(tag) and tag == tags[depth] and tag.shape is :open
  }
}

pub spec fn is_paired(tokens: [Token]) -> Bool {
  open_after(tokens) is some(open) and open.size == 0
}

pub proof fn mismatch_is_final(tokens: [Token], at: Int) {
  require 0 <= at <= tokens.size
  claim if open_after(tokens[..at]) is none { open_after(tokens) is none }

  if at < tokens.size { mismatch_is_final(tokens[..tokens.size - 1], at) }
}

pub spec fn shows_something(token: Token) -> Bool {
  match token {
    :text(text) => any c in text.chars { is_visible(c) }
    :tag(tag) => tag.shape is :object | :value
    :number(_) => true
    else => false
  }
}

pub spec fn is_blank(tokens: [Token]) -> Bool {
  every token in tokens { not shows_something(token) }
}

pub spec fn is_tag(token: Token, shape: Shape, name: Str) -> Bool {
  token is :tag(tag) and tag.shape == shape and tag.name == name
}

pub spec fn is_required(rules: Rules, name: Str) -> Bool {
  rules.get(name) is some(rule) and rule.occurs is :once | :at_least_once
}

// Whether the tokens end with an opening tag of this name, and then nothing that a reader sees.
pub spec fn is_unfilled(tokens: [Token], name: Str) -> Bool {
  any start in 0..tokens.size {
    is_tag(tokens[start], :open, name) and is_blank(tokens[start..])
  }
}

pub spec fn closes_empty(before: [Token], token: Token, rules: Rules) -> Bool {
  :tag(tag) = token else return false
  tag.shape is :close and is_required(rules, tag.name) and is_unfilled(before, tag.name)
}

pub spec fn fills_required(tokens: [Token], rules: Rules) -> Bool {
  every at in 0..tokens.size { not closes_empty(tokens[..at], tokens[at], rules) }
}

pub spec fn shows_words(token: Token) -> Bool {
  :text(text) = token else return false
  any c in text.chars {
    is_visible(c) and (unicode.is_letter(c) or unicode.is_digit(c))
  }
}

pub spec fn has_words_from(tokens: [Token], start: Int) -> Bool {
  any at in 0..tokens.size { at >= start and shows_words(tokens[at]) }
}

pub spec fn needs_words(rules: Rules, name: Str) -> Bool {
  rules.get(name) is some(rule) and rule.needs_words
}

pub spec fn closes_wordless(before: [Token], token: Token, rules: Rules) -> Bool {
  :tag(tag) = token else return false
  start = open_starts(before).last() else return false
  tag.shape is :close and needs_words(rules, tag.name) and not has_words_from(before, start)
}

pub spec fn has_needed_words(tokens: [Token], rules: Rules) -> Bool {
  every at in 0..tokens.size { not closes_wordless(tokens[..at], tokens[at], rules) }
}

pub spec fn keeps_rules(tokens: [Token], rules: Rules) -> Bool {
  has_only_declared(tokens, rules)
    and is_paired(tokens)
    and not is_blank(tokens)
    and fills_required(tokens, rules)
    and has_needed_words(tokens, rules)
    and has_all_required(tokens, rules)
    and repeats_as_allowed(tokens, rules)
    and nests_as_allowed(tokens, rules)
}

// Whether the innermost `count` open wrappers are unfilled, and include each required one that is.
pub spec fn counts_unfilled(tokens: [Token], count: Int, rules: Rules) -> Bool {
  open = open_after(tokens) else return false
  if not 0 <= count <= open.size { return false }
  innermost = open[open.size - count..]
  every name: Text {
    if innermost.has(name) {
      is_unfilled(tokens, name)
    } else {
      not (is_unfilled(tokens, name) and is_required(rules, name))
    }
  }
}

// Whether the innermost `count` open wrappers have had no words, and all the others have.
pub spec fn counts_wordless(tokens: [Token], count: Int) -> Bool {
  starts = open_starts(tokens)
  0 <= count <= starts.size and every depth, start in starts {
    has_words_from(tokens, start) == (depth < starts.size - count)
  }
}
