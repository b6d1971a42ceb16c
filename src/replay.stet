// Checks that a list of edits, as `propose` prints them, is just what turns some files into others.
// It works on the statements, and shares nothing with the code that rewrites the text.
import ./edits { Edit }
import ./rules { RulesFile, Statement }

// Each edit applies, each file has the statements that its edits leave, and no other file changes.
// An edit is of a rule, so no condition is edited.
pub spec fn is_explained(before: [RulesFile], after: [RulesFile], edits: [Edit]) -> Bool {
  after.size == before.size
    and (every change in edits {
      change.folder < before.size and applies(before[change.folder], change)
    })
    and every id, file in before {
      is_result(file, after[id], edits.filter(change => change.folder == id))
    }
}

// A removal names a line on which that very rule is written.
pub spec fn applies(file: RulesFile, change: Edit) -> Bool {
  1 <= change.line() <= file.line_count() + 1
    and (change.action is :insert(_) or file.has_statement(:assignment(change.rule), change.line()))
}

pub spec fn is_result(before: RulesFile, after: RulesFile, edits: [Edit]) -> Bool {
  if edits.size == 0 { return after == before }
  after.statements == edited_statements(before, edits, before.line_count() + 1)
}

// The statements up to a line: at each, those that are inserted, and then its own unless that's
// removed.
pub spec fn edited_statements(file: RulesFile, edits: [Edit], line: Int) -> [Statement] {
  if line < 1 { return [] }

  here = edits.filter(change => change.line() == line)
  inserted = here
    .filter(change => change.action is :insert(_))
    .map(change => Statement.assignment(change.rule))
  earlier = edited_statements(file, edits, line - 1) + inserted
  at = file.places.find_where(place => place.first_line == line) else return earlier
  if here.any(change => change.action is :remove(_)) {
    earlier
  } else {
    earlier + [file.statements[at]]
  }
}

pub fn explains(before: [RulesFile], after: [RulesFile], edits: [Edit]) -> Bool {
  proved require after.size == before.size
  claim if result { is_explained(before, after, edits) }

  // Positions are grouped, since copies of a large tree's edits would be slow to make.
  var positions = List.filled(before.size, List<Size>())
  for at, change in edits {
    invariant every earlier in edits[..at] { earlier.folder < before.size }
    invariant every id, own in positions {
      (every position in own { position < at })
        and own.map(position => edits[position])
          == edits[..at].filter(earlier => earlier.folder == id)
    }

    if change.folder >= before.size { return false }
    positions[change.folder].push(at)
  }

  for id, file in before {
    invariant every done, earlier in before[..id] {
      is_result(earlier, after[done], edits.filter(change => change.folder == done))
    }

    invariant every change in edits {
      if change.folder < id { applies(before[change.folder], change) }
    }

    own = positions[id].map(position => edits[position])
    prove own == edits.filter(change => change.folder == id)
    if not explains_file(file, after[id], own) { return false }
  }

  true
}

fn explains_file(before: RulesFile, after: RulesFile, edits: [Edit]) -> Bool {
  claim if result {
    is_result(before, after, edits) and every change in edits { applies(before, change) }
  }

  if edits.is_empty() { return after == before }

  end = before.line_count() + 1
  edits.all(change => 1 <= change.line() <= end and is_written_if_removed(before, change))
    and after.statements == replay(before, edits)
}

fn is_written_if_removed(file: RulesFile, change: Edit) -> Bool {
  if change.action is :insert(_) { return true }
  file.position_of(change.line()) is some(at)
    and file.statements[at] is :assignment(rule)
    and rule == change.rule
}

fn replay(file: RulesFile, edits: [Edit]) -> List<Statement> {
  claim result == edited_statements(file, edits, file.line_count() + 1)

  by_line = edits.group_by(change => change.line())
  var statements = List<Statement>()
  for line in 1..file.line_count() + 2 {
    invariant statements == edited_statements(file, edits, line - 1)

    here = by_line.get(line) else []
    prove here == edits.filter(change => change.line() == line)
    statements.append(
      here
        .filter(change => change.action is :insert(_))
        .map(change => Statement.assignment(change.rule))
    )
    at = file.position_of(line) else continue
    if not here.any(change => change.action is :remove(_)) { statements.push(file.statements[at]) }
  }

  statements
}
