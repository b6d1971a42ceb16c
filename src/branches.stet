// Defines which of a board's lines count, given how each of its conditions comes out. `met` has an
// item for each line, which matters only if that line has a condition.
import ./follow { Line, Location, Origin }
import ./rules { Rule }

// An `if…` or an `else`.
pub data Head { line: Int, is_met: Bool }

// For each condition that's open after these lines, outermost first, the heads that it has so far.
pub spec fn open_conditions(lines: [Line], met: [Bool]) -> [[Head]] {
  if lines.is_empty() or met.size != lines.size { return [] }

  at = lines.size - 1
  open = open_conditions(lines[..at], met[..at])
  :directive(directive) = lines[at].statement else return open
  head = Head { line: lines[at].number, is_met: met[at] or directive is :otherwise(none) }
  if directive is :begin(_) { return open + [[head]] }

  innermost = open.last() else return []
  if directive is :end {
    open[..open.size - 1]
  } else {
    open[..open.size - 1] + [innermost + [head]]
  }
}

// Every open condition is in the first of its branches that's met.
pub spec fn is_taken(open: [[Head]]) -> Bool {
  every heads in open {
    heads.size > 0 and heads[heads.size - 1].is_met and is_unmet(heads[..heads.size - 1])
  }
}

pub spec fn is_unmet(heads: [Head]) -> Bool {
  every head in heads { not head.is_met }
}

// The rules on the command line, and then those in the branches taken, unless they're overridden.
pub spec fn counted(lines: [Line], met: [Bool], overrides: [Rule]) -> [Origin] {
  claim every origin in result {
    if origin.location is some(written) {
      lines.has(Line {
        folder: written.folder,
        number: written.line,
        statement: :assignment(origin.rule),
      }) and every given in overrides { given.key != origin.rule.key }
    } else {
      overrides.has(origin.rule)
    }
  }

  if lines.is_empty() or met.size != lines.size {
    return overrides.map(rule => Origin { rule, location: none })
  }

  at = lines.size - 1
  earlier = counted(lines[..at], met[..at], overrides)
  open = open_conditions(lines[..at], met[..at])
  :assignment(rule) = lines[at].statement else return earlier
  if not is_taken(open) or (any given in overrides { given.key == rule.key }) { return earlier }

  under = open.last()?.last()?.line
  earlier + [
    Origin { rule, location: Location { folder: lines[at].folder, line: lines[at].number, under } },
  ]
}
