// Takes a chain's stretches from the bottom up, and swaps each for its merged files.
part of mixes

spec data Mix { proposals: List<Proposal>, before: List<RulesFile>, merged: List<RulesFile> }

// What `is_mix` says of the folders on one chain.
spec fn Mix.fits(self, chain: [FolderId]) -> Bool {
  (every proposal in @proposals {
    proposal.before == @before and not may_edit(proposal, disk.top)
  })
    and (every id in chain {
      (every proposal in @proposals {
        if may_edit(proposal, id) { @merged.get(id) == proposal.after.get(id) }
      })
        and (@merged.get(id) == @before.get(id)
          or any proposal in @proposals { may_edit(proposal, id) })
    })
    and every first, one in @proposals {
      every second, other in @proposals {
        every id in chain {
          if may_edit(one, id) and may_edit(other, id) { first == second }
        }
      }
    }
}

// No value changes if just the files from `start` down are merged.
proof fn merges_from(mix: Mix, chain: [FolderId], start: Int, given: [Rule], key: Text) {
  require mix.fits(chain) and 0 <= start <= chain.size and chain.first() == disk.top
  require every proposal in mix.proposals {
    is_mergeable(mix.before, proposal.after, proposal.is_named, chain)
  }

  require if 0 < start < chain.size {
    every proposal in mix.proposals {
      not (may_edit(proposal, chain[start - 1]) and may_edit(proposal, chain[start]))
    }
  }

  decreases chain.size - start
  claim final_value(
    given + rules_along(mix.before, chain[..start]) + rules_along(mix.merged, chain[start..]),
    key,
  ) == final_value(given + rules_along(mix.before, chain), key)

  if start == chain.size { return }

  if mix.proposals.find_where(proposal => may_edit(proposal, chain[start])) is some(at) {
    owner = mix.proposals[at]
    end = start + (chain[start..].find_where(id => not may_edit(owner, id)) else chain.size - start)
    prove is_stretch(owner.is_named, chain, start, end)
    merges_from(mix, chain, end, given, key)
    merges_from(mix, chain, end, [], key)
    reads_alike(mix.merged, owner.after, chain[start..end])
    reads_in_turn(mix.merged, chain[start..end], chain[end..])

    // Either the stretch passes on the same value, or the merged files below it replace any value.
    prove stands_alone(mix.before, owner.after, chain, start, end)
    had = rules_along(mix.before, chain[..end])
    has = rules_along(mix.before, chain[..start]) + rules_along(owner.after, chain[start..end])
    below = rules_along(mix.merged, chain[end..])
    goes_on_alike(given + has, given + had, below, key)
    overrides_anything(had, given + had, below, key)
    overrides_anything(had, given + has, below, key)
  } else {
    merges_from(mix, chain, start + 1, given, key)
    reads_alike(mix.merged, mix.before, [chain[start]])
    reads_in_turn(mix.merged, [chain[start]], chain[start + 1..])
    reads_in_turn(mix.before, chain[..start], [chain[start]])
  }
}

proof fn goes_on_alike(one: [Rule], other: [Rule], below: [Rule], key: Text) {
  claim if final_value(one, key) == final_value(other, key) {
    final_value(one + below, key) == final_value(other + below, key)
  }

  if below.size > 0 { goes_on_alike(one, other, below[..below.size - 1], key) }
}

proof fn overrides_anything(one: [Rule], other: [Rule], below: [Rule], key: Text) {
  claim if is_overridden(final_value(one, key), final_value(one + below, key)) {
    final_value(other + below, key) == final_value(one + below, key)
  }

  if below.size > 0 { overrides_anything(one, other, below[..below.size - 1], key) }
}

proof fn reads_alike(one: [RulesFile], other: [RulesFile], chain: [FolderId]) {
  require every id in chain { one.get(id) == other.get(id) }
  claim read_along(one, chain) == read_along(other, chain)

  if chain.size > 0 { reads_alike(one, other, chain[..chain.size - 1]) }
}

proof fn reads_in_turn(files: [RulesFile], upper: [FolderId], lower: [FolderId]) {
  claim rules_along(files, upper + lower) == rules_along(files, upper) + rules_along(files, lower)

  rules_in_turn(read_along(files, upper), read_along(files, lower))
}

proof fn rules_in_turn(upper: [Statement], lower: [Statement]) {
  claim rules_in(upper + lower) == rules_in(upper) + rules_in(lower)

  if lower.size > 0 { rules_in_turn(upper, lower[..lower.size - 1]) }
}
