// Why the check can compare just some of the keys.
part of merging

proof fn other_keys_play_no_part(given: [Rule], rules: [Rule], free: Set<Text>, key: Text) {
  require not free.has(key)
  claim final_value(given + rules.filter(rule => not free.has(rule.key)), key)
    == final_value(given + rules, key)

  if rules.size > 0 {
    other_keys_play_no_part(given, rules[..rules.size - 1], free, key)
  }
}
