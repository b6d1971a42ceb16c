// Why it's enough to compare the final values, and the words of a `?=` that begins one.
part of settings

spec fn has_same_effect(before: [Rule], after: [Rule], key: Text) -> Bool {
  final_value(after, key) == final_value(before, key)
    and (final_value(before, key)?.operator != :set_if_unset
      or first_words(after, key) == first_words(before, key))
}

spec fn first_words(rules: [Rule], key: Text) -> [Text] {
  words_at(rules, sources_of(rules, key).first() else -1)
}

// What some rules make of a value that was given beforehand.
proof fn effect_on_given(given: [Rule], rules: [Rule], key: Text) {
  claim if final_value(rules, key) is some(own) and own.operator is :set_if_unset {
    first_words(rules, key).is_prefix_of(own.words)
  }

  claim final_value(given + rules, key)
    == match (final_value(given, key), final_value(rules, key)) {
      (some(start), some(own)) if own.operator is :append => Value {
        operator: start.operator,
        words: start.words + own.words,
      }
      (some(start), some(own)) if own.operator is :set_if_unset => Value {
        operator: start.operator,
        words: start.words + own.words[first_words(rules, key).size..],
      }
      (start, own) => own else start
    }

  if rules.size > 0 { effect_on_given(given, rules[..rules.size - 1], key) }
}
