// Follows a board's files from the top down as make does, through the branches that it takes.
part proofs/follow

import ./branches { Head, counted, is_taken, is_unmet, open_conditions }
import ./conditions { Condition }
import ./disk { FolderId }
import ./expansion { expand }
import ./rules { Rule, RulesFile, Statement }
import ./settings { Setting, final_value, is_resolved }
import ./tree { read_along }

// A statement, and the line of a folder's file on which it begins.
pub data Line { folder: FolderId, number: Int, statement: Statement }

// The lines that a build reads, in the order that it reads them.
pub spec fn lines_along(files: [RulesFile], chain: [FolderId]) -> [Line] {
  claim result.map(line => line.statement) == read_along(files, chain)

  // Whoever opens a line's file at its number finds that statement.
  claim every line in result {
    chain.has(line.folder)
      and line.folder < files.size
      and files[line.folder].has_statement(line.statement, line.number)
  }

  folder = chain.last() else return []
  above = lines_along(files, chain[..chain.size - 1])
  if folder >= files.size { return above }

  file = files[folder]
  above + range_list(0, file.statements.size)
    .map(at => Line { folder, number: file.places[at].first_line, statement: file.statements[at] })
}

fn list_lines(files: [RulesFile], chain: [FolderId]) -> List<Line> {
  claim result == lines_along(files, chain)

  var lines = List<Line>()
  for depth, folder in chain {
    invariant lines == lines_along(files, chain[..depth])

    file = files[folder]
    for at, statement in file.statements {
      invariant lines
        == lines_along(files, chain[..depth]) + range_list(0, at).map(done => Line {
          folder,
          number: file.places[done].first_line,
          statement: file.statements[done],
        })

      lines.push(Line { folder, number: file.places[at].first_line, statement })
    }
  }

  lines
}

// Where a rule is written. `under` is the line that begins its innermost branch.
pub data Location { folder: FolderId, line: Int, under: Int? }

// A rule that was followed, as it's written. One from the command line has no location.
pub data Origin { rule: Rule, location: Location? }

// The rules that have been followed, in order, and what they add up to. `applied` has the same
// rules, after any expansion that make does at once.
pub type Followed {
  pub readonly origins: List<Origin> = [],
  pub readonly applied: ProofOnly<List<Rule>> = proof_only([]),
  pub readonly settings: Map<Text, Setting> = Map(),
}
  claim is_resolved(@settings, @applied) and @applied.size == @origins.size
  claim every at, origin in @origins { is_applied_form(@applied[at], origin.rule) }

// Only the value may differ from what's written, and only if it has a `$`.
pub spec fn is_applied_form(applied: Rule, written: Rule) -> Bool {
  applied.key == written.key
    and applied.operator == written.operator
    and (applied.words == written.words or written.has_dollar())
}

// The condition or assignment whose expansion loops, or passes the limit.
pub data Unexpandable { folder: FolderId, line: Int }

fn Followed.expand(self, text: Str, line: Line) -> Text {
  expand(text, @settings) else fail Unexpandable { folder: line.folder, line: line.number }
}

// make works a value out even if the command line then overrides it, so that can still fail.
fn Followed.assign(edit self, line: Line, rule: Rule, under: Int?, is_overridden: Bool) {
  origin = Origin { rule, location: Location { folder: line.folder, line: line.number, under } }
  if rule.has_dollar() and @expands_at_once(rule) {
    value = @expand(rule.value(), line)
    if not is_overridden { @add(origin, Rule.unsplit(rule.key, rule.operator, value)) }
  } else if not is_overridden {
    @add(origin, rule)
  }
}

fn Followed.expands_at_once(self, rule: Rule) -> Bool {
  rule.operator is :set_simple
    or (rule.operator is :append and @settings.get(rule.key)?.operator == :set_simple)
}

fn Followed.add(edit self, take origin: Origin, applied: Rule) {
  proved require is_applied_form(applied, origin.rule)
  claim @origins == old @origins + [old origin]

  settings.apply(edit @settings, applied, @origins.size)
  @origins.push(origin)
  @applied = proof_only(@applied + [applied])
}

// A condition looks for a branch until it takes one, and then it's done. One that's inside a branch
// that wasn't taken is done from the start.
pub type Progress = looking | taking | done

// The latest branch of a condition that hasn't ended yet, and the line that began that branch.
data Branch { line: Int, progress: Progress }

// `overrides` has the rules on make's command line, whose keys no file can change.
pub fn follow(files: [RulesFile], chain: [FolderId], overrides: [Rule]) -> Followed {
  spec all = lines_along(files, chain)

  // However the conditions came out, just the lines in the branches that they chose were followed.
  claim if succeeds {
    any met: List<Bool> {
      met.size == all.size and result.origins == counted(all, met, overrides)
    }
  }

  // Whoever opens a named file at the named line finds that rule, and it isn't overridden.
  claim if succeeds {
    every origin in result.origins {
      if origin.location is some(written) {
        chain.has(written.folder)
          and files[written.folder].has_statement(:assignment(origin.rule), written.line)
          and not overrides.any(given => given.key == origin.rule.key)
      } else {
        overrides.has(origin.rule)
      }
    }
  }

  var followed = Followed {}, open = List<Branch>()
  for at, rule in overrides {
    invariant followed.origins
      == overrides[..at].map(given => Origin { rule: given, location: none })

    followed.add(Origin { rule, location: none }, rule)
  }

  lines = list_lines(files, chain)
  spec var met = List<Bool>()
  for at, line in lines {
    invariant met.size == at and followed.origins == counted(lines[..at], met, overrides)
    invariant describes(open, open_conditions(lines[..at], met))

    is_taking = open.last() is none or open[open.size - 1].progress is :taking
    prove is_taking == is_taken(open_conditions(lines[..at], met))
    match line.statement {
      :assignment(rule) => if is_taking {
        is_overridden = overrides.any(given => given.key == rule.key)
        followed.assign(line, rule, open.last()?.line, is_overridden)
      }
      :directive(:begin(condition)) => open.push(followed.branch_at(line, condition, is_taking))
      :directive(:otherwise(condition)) => {
        previous = open.pop() else panic("a file's conditions balance")
        open.push(followed.branch_at(line, condition, previous.progress is :looking))
      }
      :directive(:end) => _ = open.pop() else panic("a file's conditions balance")
    }

    spec met = met + [open.last()?.progress == :taking]
  }

  followed
}

// A plain `else` has no condition.
fn Followed.branch_at(self, line: Line, condition: Condition?, is_reached: Bool) -> Branch {
  if not is_reached { return Branch { line: line.number, progress: :done } }

  is_met = if condition is some(asked) { @meets(asked, line) } else { true }
  Branch { line: line.number, progress: if is_met { :taking } else { :looking } }
}

fn Followed.meets(self, condition: Condition, line: Line) -> Bool {
  passes = match condition.test {
    :equal(left, right) => @expand(left, line) == @expand(right, line)
    :has_value(key) => @settings.get(key) is some(setting) and not setting.words.is_empty()
  }

  passes != condition.is_negated
}
