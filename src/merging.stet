// When patches for different folders can be merged. Through an alias, a board may read files from
// several of them, and each patch has to be right whether or not the others are applied.
part proofs/merging

import ./disk { FolderId }
import ./rules { Rule, RulesFile, assignments, rules_in }
import ./settings { Setting, Value, final_value, keeps_values, resolve, value_in }
import ./tree { read_along, statements_along }

pub spec fn is_mergeable(
  before: [RulesFile],
  after: [RulesFile],
  is_named: [Bool],
  chain: [FolderId],
) -> Bool {
  every start in 0..chain.size {
    every end in 0..=chain.size {
      if is_stretch(is_named, chain, start, end) { stands_alone(before, after, chain, start, end) }
    }
  }
}

// The chain enters the named folders at `start`, and next leaves them or ends at `end`. A proposal
// for the whole tree has no stretches, since there's nothing to merge it with.
pub spec fn is_stretch(is_named: [Bool], chain: [FolderId], start: Int, end: Int) -> Bool {
  0 < start < end <= chain.size
    and is_named.get(chain[start - 1]) != true
    and (every id in chain[start..end] { is_named.get(id) == true })
    and (end == chain.size or is_named.get(chain[end]) != true)
}

// With nothing changed above it, a stretch passes on each value that it did, unless the board
// overrides that value.
pub spec fn stands_alone(
  before: [RulesFile],
  after: [RulesFile],
  chain: [FolderId],
  start: Int,
  end: Int,
) -> Bool {
  if not 0 <= start <= end <= chain.size { return false }

  had = rules_along(before, chain[..end])
  has = rules_along(before, chain[..start]) + rules_along(after, chain[start..end])
  every key: Text {
    is_overridden(final_value(had, key), final_value(rules_along(before, chain), key))
      or every given: List<Rule> {
        final_value(given + has, key) == final_value(given + had, key)
      }
  }
}

pub spec fn rules_along(files: [RulesFile], chain: [FolderId]) -> [Rule] {
  rules_in(read_along(files, chain))
}

// Only a `=` or a `:=` could turn `passed` into `last`, so no patch can do without one.
pub spec fn is_overridden(passed: Value?, last: Value?) -> Bool {
  last is some(value)
    and value.operator.replaces
    and not (passed is some(start)
      and start.operator == value.operator
      and start.words.is_prefix_of(value.words))
}

pub fn can_merge(
  before: [RulesFile],
  after: [RulesFile],
  is_named: [Bool],
  chain: [FolderId],
) -> Bool {
  claim if result { is_mergeable(before, after, is_named, chain) }

  for start in 1..chain.size {
    if is_named[chain[start - 1]] or not is_named[chain[start]] { continue }

    length = chain[start..].find_where(id => not is_named[id]) else chain.size - start
    if not keeps_passed_values(before, after, chain, start, start + length) { return false }
  }

  true
}

fn keeps_passed_values(
  before: [RulesFile],
  after: [RulesFile],
  chain: [FolderId],
  start: Size,
  end: Size,
) -> Bool {
  require start <= end <= chain.size
  claim if result { stands_alone(before, after, chain, start, end) }

  had = assignments(statements_along(before, chain[..end]))
  has = assignments(statements_along(before, chain[..start]))
    + assignments(statements_along(after, chain[start..end]))
  free = overridden_keys(resolve(had), resolve(assignments(statements_along(before, chain))))
  prove every key: Text {
    every given: List<Rule> {
      if not free.has(key) {
        final_value(given + had.filter(rule => not free.has(rule.key)), key)
            == final_value(given + had, key)
          and final_value(given + has.filter(rule => not free.has(rule.key)), key)
            == final_value(given + has, key)
      }
    }
  } by {
    other_keys_play_no_part(given, had, free, key)
    other_keys_play_no_part(given, has, free, key)
  }

  keeps_values(
    had.filter(rule => not free.has(rule.key)),
    has.filter(rule => not free.has(rule.key)),
  )
}

fn overridden_keys(passed: Map<Text, Setting>, last: Map<Text, Setting>) -> Set<Text> {
  claim every key in result { is_overridden(value_in(passed, key), value_in(last, key)) }

  var keys = Set<Text>()
  for key, setting in last {
    is_extended = passed.get(key) is some(start)
      and start.operator == setting.operator
      and setting.words.starts_with(start.words)
    if setting.operator.replaces and not is_extended { keys.add(key) }
  }

  keys
}
