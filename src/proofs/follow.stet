// What the open branches say of the conditions that have been read.
part of follow

spec fn describes(open: [Branch], conditions: [[Head]]) -> Bool {
  open.size == conditions.size and every level, branch in open {
    conditions[level].last()?.line == branch.line
      and (branch.progress is :taking) == is_taken(conditions[..level + 1])
      and (branch.progress is :looking)
        == (is_taken(conditions[..level]) and is_unmet(conditions[level]))
  }
}
