// Why a proposal is safe in every build. This follows a board as make does, without asking which
// keys are held. It leaves open how a text is expanded, so long as that depends only on the keys
// that the board's files read.
part proofs/builds

import ./conditions { Condition }
import ./follow { Progress }
import ./held { depth, holds, must_stay }
import ./proposal { Proposal, no_path_is_left_out }
import ./rules { Rule, Statement, rules_in }
import ./settings { Value, final_value }
import ./tree { Chain, is_board, read_along }

// `given` has the rules that come before any file, and no file can change an `overridden` key.
pub data Build { given: List<Rule>, overridden: List<Text> }

// The rules that have been applied, and how far each open condition has got.
pub spec data Run { applied: List<Rule>, open: List<Progress> }

// `meets` and `expand` are given the values of the keys in `read`. They return none if make would
// stop, and then so does this.
pub spec fn run(
  statements: [Statement],
  build: Build,
  read: [Text],
  meets: fn(Condition, [Value?]) -> Bool?,
  expand: fn(Rule, [Value?]) -> Rule?,
) -> Run? {
  last = statements.last() else return Run { applied: build.given, open: [] }
  so_far = try run(statements[..statements.size - 1], build, read, meets, expand)
  step(so_far, last, build, read, meets, expand)
}

pub spec fn step(
  so_far: Run,
  statement: Statement,
  build: Build,
  read: [Text],
  meets: fn(Condition, [Value?]) -> Bool?,
  expand: fn(Rule, [Value?]) -> Rule?,
) -> Run? {
  Run { applied, open } = so_far
  values = read.map(key => final_value(applied, key))
  is_taking = open.all(progress => progress is :taking)
  match statement {
    :assignment(rule) => {
      if not is_taking { return so_far }

      is_at_once = rule.operator is :set_simple
        or (rule.operator is :append and final_value(applied, rule.key)?.operator == :set_simple)
      words = if is_at_once and rule.has_dollar() {
        (try expand(rule, values)).words
      } else {
        rule.words
      }

      if build.overridden.has(rule.key) { return so_far }
      Run { applied: applied + [Rule { ..rule, words }], open }
    }
    :directive(:begin(condition)) => {
      progress: Progress = if not is_taking {
        :done
      } else if try meets(condition, values) {
        :taking
      } else {
        :looking
      }

      Run { applied, open: open + [progress] }
    }
    :directive(:otherwise(condition)) => {
      progress: Progress = if try open.last() != :looking {
        :done
      } else if condition is some(asked) and not try meets(asked, values) {
        :looking
      } else {
        :taking
      }

      Run { applied, open: open[..open.size - 1] + [progress] }
    }
    :directive(:end) => if open.is_empty() {
      none
    } else {
      Run { applied, open: open[..open.size - 1] }
    }
  }
}

// After a proposal, make stops in the same builds of a board as before. In all the others, every
// key has the same value and kind.
pub proof fn no_build_changes(
  proposal: Proposal,
  path: Chain,
  build: Build,
  read: [Text],
  meets: fn(Condition, [Value?]) -> Bool?,
  expand: fn(Rule, [Value?]) -> Rule?,
  key: Text,
) {
  spec before = read_along(proposal.before, path)
  spec after = read_along(proposal.after, path)

  require is_board(proposal.tree.folders, path)
  require every name in read {
    any statement in before { statement.keys_read().has(name) }
  }

  claim match (run(before, build, read, meets, expand), run(after, build, read, meets, expand)) {
    (some(had), some(has)) => final_value(has.applied, key) == final_value(had.applied, key)
    (had, has) => had is none and has is none
  }

  no_path_is_left_out(proposal, path)
  trial = Trial { before, after, build }
  splits_in_two(trial, before, before.size, read, meets, expand)
  splits_in_two(trial, after, after.size, read, meets, expand)
}
