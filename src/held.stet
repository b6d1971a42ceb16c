// The keys that can't be planned by themselves, since they depend on the build or other keys depend
// on them.
part proofs/held

import ./rules { Statement }

// How many conditions are open after these statements.
pub spec fn depth(statements: [Statement]) -> Int {
  statements.count(said => said is :directive(:begin(_)))
    - statements.count(said => said is :directive(:end))
}

pub spec fn holds(statements: [Statement], key: Text) -> Bool {
  any at, statement in statements {
    statement.keys_read().has(key)
      or (statement is :assignment(rule)
        and rule.key == key
        and (depth(statements[..at]) > 0 or rule.has_dollar()))
  }
}

pub fn held_keys(statements: [Statement]) -> Set<Text> {
  claim every key: Text { result.has(key) == holds(statements, key) }

  var held = Set<Text>(), open = 0
  for at, statement in statements {
    invariant open == depth(statements[..at])
    invariant every key: Text { held.has(key) == holds(statements[..at], key) }

    held.extend(statement.keys_read())
    match statement {
      :assignment(rule) => if open > 0 or rule.has_dollar() { held.add(rule.key) }
      :directive(:begin(_)) => open += 1
      :directive(:otherwise(_)) => {}
      :directive(:end) => open -= 1
    }
  }

  held
}

// Whether two lists have the same conditions, and the same lines for each key that either holds,
// all in the same order. So a line can't be put in a condition, or taken out of one.
pub spec fn has_same_held_lines(before: [Statement], after: [Statement]) -> Bool {
  after.filter(statement => must_stay(statement, before, after))
    == before.filter(statement => must_stay(statement, before, after))
}

pub spec fn must_stay(statement: Statement, before: [Statement], after: [Statement]) -> Bool {
  :assignment(rule) = statement else return true
  holds(before, rule.key) or holds(after, rule.key)
}

pub fn keeps_held_lines(before: [Statement], after: [Statement]) -> Bool {
  claim result == has_same_held_lines(before, after)

  held = held_keys(before).union(held_keys(after))
  proof same_held_lines(before, held, before, after)
  proof same_held_lines(after, held, before, after)
  held_lines(after, held) == held_lines(before, held)
}

fn held_lines(statements: [Statement], held: Set<Text>) -> List<Statement> {
  statements.filter(statement => is_held_line(statement, held))
}

fn is_held_line(statement: Statement, held: Set<Text>) -> Bool {
  :assignment(rule) = statement else return true
  held.has(rule.key)
}
