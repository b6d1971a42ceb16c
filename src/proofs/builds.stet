// Why the held lines, and each other key's lines, can be followed apart.
part of builds

// A board's statements before and after a proposal, and the build that reads them.
spec data Trial { before: List<Statement>, after: List<Statement>, build: Build }

spec fn Trial.is_held(self, key: Text) -> Bool { holds(@before, key) or holds(@after, key) }

// `whole` has followed all the lines that are `done`, and `part` just those that must stay.
spec fn Trial.agrees(self, done: [Statement], whole: Run?, part: Run?) -> Bool {
  (some(all), some(held)) = (whole, part) else return whole is none and part is none
  all.open == held.open and all.open.size == depth(done) and every key: Text {
    final_value(all.applied, key)
      == if @is_held(key) {
        final_value(held.applied, key)
      } else if @build.overridden.has(key) {
        final_value(@build.given, key)
      } else {
        final_value(@build.given + rules_in(done), key)
      }
  }
}

proof fn splits_in_two(
  trial: Trial,
  statements: [Statement],
  count: Int,
  read: [Text],
  meets: fn(Condition, [Value?]) -> Bool?,
  expand: fn(Rule, [Value?]) -> Rule?,
) {
  require 0 <= count <= statements.size
    and (statements == trial.before or statements == trial.after)
  require every name in read { trial.is_held(name) }
  decreases count

  spec done = statements[..count]
  spec kept = done.filter(statement => must_stay(statement, trial.before, trial.after))
  claim trial.agrees(
    done,
    run(done, trial.build, read, meets, expand),
    run(kept, trial.build, read, meets, expand),
  )

  if count > 0 {
    splits_in_two(trial, statements, count - 1, read, meets, expand)
    last = statements[count - 1]
    earlier = statements[..count - 1]
    kept_earlier = earlier.filter(statement => must_stay(statement, trial.before, trial.after))
    prove kept
      == if must_stay(last, trial.before, trial.after) {
        kept_earlier + [last]
      } else {
        kept_earlier
      }

    // Both runs take one more step, unless the line is one that may move.
    one_more(earlier, last, trial.build, read, meets, expand)
    one_more(kept_earlier, last, trial.build, read, meets, expand)
    if run(earlier, trial.build, read, meets, expand) is some(whole)
        and run(kept_earlier, trial.build, read, meets, expand) is some(part) {
      if must_stay(last, trial.before, trial.after) {
        held_step(trial, earlier, last, whole, part, read, meets, expand)
      } else {
        plain_step(trial, earlier, last, whole, part, read, meets, expand)
      }
    }
  }
}

proof fn one_more(
  done: [Statement],
  last: Statement,
  build: Build,
  read: [Text],
  meets: fn(Condition, [Value?]) -> Bool?,
  expand: fn(Rule, [Value?]) -> Rule?,
) {
  claim run(done + [last], build, read, meets, expand)
    == if run(done, build, read, meets, expand) is some(so_far) {
      step(so_far, last, build, read, meets, expand)
    } else {
      none
    }
}

proof fn held_step(
  trial: Trial,
  done: [Statement],
  last: Statement,
  whole: Run,
  part: Run,
  read: [Text],
  meets: fn(Condition, [Value?]) -> Bool?,
  expand: fn(Rule, [Value?]) -> Rule?,
) {
  require trial.agrees(done, whole, part) and must_stay(last, trial.before, trial.after)
  require every name in read { trial.is_held(name) }
  claim trial.agrees(
    done + [last],
    step(whole, last, trial.build, read, meets, expand),
    step(part, last, trial.build, read, meets, expand),
  )

  prove read.map(key => final_value(whole.applied, key))
    == read.map(key => final_value(part.applied, key))
}

proof fn plain_step(
  trial: Trial,
  done: [Statement],
  last: Statement,
  whole: Run,
  part: Run,
  read: [Text],
  meets: fn(Condition, [Value?]) -> Bool?,
  expand: fn(Rule, [Value?]) -> Rule?,
) {
  require trial.agrees(done, whole, part) and depth(done) <= 0
  require last is :assignment(rule) and not trial.is_held(rule.key) and not rule.has_dollar()
  claim trial.agrees(done + [last], step(whole, last, trial.build, read, meets, expand), part)
}
