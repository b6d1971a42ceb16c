// What a board's rules add up to.
part proofs/settings

import ./rules { Operator, Rule }

// `operator` is that of the rule that began the value. It matters because the build may give a key
// a value before any file does: `+=` then extends that value, `?=` keeps it, and `=` replaces it.
// `:=` replaces it too, and changes what a keymap's `+=` does.
// `sources` has the positions of the rules that supplied the words.
pub data Setting { operator: Operator, words: List<Text>, sources: List<Size> }

pub spec data Value { operator: Operator, words: List<Text> }

// The definition of a key's final value, given the rules from the top of the tree downward.
pub spec fn final_value(rules: [Rule], key: Text) -> Value? {
  last = rules.last() else return none
  inherited = final_value(rules[..rules.size - 1], key)
  if last.key != key { return inherited }
  above = inherited else return Value { operator: last.operator, words: last.words }
  match last.operator {
    :set | :set_simple => Value { operator: last.operator, words: last.words }
    :append => Value { operator: above.operator, words: above.words + last.words }
    :set_if_unset => above
  }
}

pub spec fn value_in(settings: Map<Text, Setting>, key: Text) -> Value? {
  setting = settings.get(key) else return none
  Value { operator: setting.operator, words: setting.words }
}

// The positions of the rules that a key's final value is made of.
pub spec fn sources_of(rules: [Rule], key: Text) -> [Int] {
  claim every at in result { 0 <= at < rules.size and rules[at].key == key }
  claim result.is_empty() == (final_value(rules, key) is none)

  last = rules.last() else return []
  inherited = sources_of(rules[..rules.size - 1], key)
  if last.key != key { return inherited }
  match last.operator {
    :set | :set_simple => [rules.size - 1]
    :append => inherited + [rules.size - 1]
    :set_if_unset => if inherited.is_empty() { [rules.size - 1] } else { inherited }
  }
}

pub spec fn is_resolved(settings: Map<Text, Setting>, rules: [Rule]) -> Bool {
  (every key: Text { value_in(settings, key) == final_value(rules, key) })
    and every key, setting in settings { setting.sources == sources_of(rules, key) }
}

// Works out every setting in one pass.
pub fn resolve(rules: [Rule]) -> Map<Text, Setting> {
  claim is_resolved(result, rules)

  var settings = Map<Text, Setting>()
  for at, rule in rules {
    invariant is_resolved(settings, rules[..at])

    apply(edit settings, rule, at)
  }

  settings
}

// `at` is the number of rules that were applied before this one.
pub fn apply(edit settings: Map<Text, Setting>, rule: Rule, at: Size) {
  if rule.operator.replaces or not settings.has(rule.key) {
    settings[rule.key] = Setting { operator: rule.operator, words: rule.words, sources: [at] }
  } else if rule.operator is :append {
    edit setting = settings[rule.key]
    setting.words.extend(rule.words)
    setting.sources.push(at)
  }
}

// Whether two lists of rules give each key the same value, whatever rules come before them.
pub spec fn has_same_values(before: [Rule], after: [Rule]) -> Bool {
  every given: List<Rule> {
    every key: Text {
      final_value(given + after, key) == final_value(given + before, key)
    }
  }
}

pub fn keeps_values(before: [Rule], after: [Rule]) -> Bool {
  claim if result { has_same_values(before, after) }

  had = resolve(before)
  has = resolve(after)
  prove every given: List<Rule> {
    every key: Text {
      if has_same_effect(before, after, key) {
        final_value(given + after, key) == final_value(given + before, key)
      }
    }
  } by {
    effect_on_given(given, before, key)
    effect_on_given(given, after, key)
  }

  has.all((key, _) => had.has(key)) and had.all((key, setting) => {
    other = has.get(key) else return false
    if other.operator != setting.operator or other.words != setting.words { return false }

    // `A ?= x y` isn't `A ?= x` and `A += y`, which extends a value that the build gave.
    setting.operator is not :set_if_unset
      or after[other.sources[0]].words == before[setting.sources[0]].words
  })
}

// Nothing in a value is invented, lost or out of order: it's exactly what the named lines say.
pub proof fn sources_explain_the_value(rules: [Rule], key: Text) {
  claim if final_value(rules, key) is some(value) {
    value.words == sources_of(rules, key).flat_map(at => words_at(rules, at))
  }
}

pub spec fn words_at(rules: [Rule], at: Int) -> [Text] {
  if 0 <= at < rules.size { rules[at].words } else { [] }
}
