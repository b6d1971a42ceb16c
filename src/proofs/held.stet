// Why the check compares just the lines that must stay.
part of held

proof fn same_held_lines(
  statements: [Statement],
  held: Set<Text>,
  before: [Statement],
  after: [Statement],
) {
  require every key: Text { held.has(key) == (holds(before, key) or holds(after, key)) }
  claim statements.filter(statement => is_held_line(statement, held))
    == statements.filter(statement => must_stay(statement, before, after))

  if statements.size > 0 {
    same_held_lines(statements[..statements.size - 1], held, before, after)
  }
}
