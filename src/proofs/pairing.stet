// Why the rounds pair the closest functions first.
part of pairing

spec fn are_unpaired(i: Int, j: Int, pairs: Pairs) -> Bool {
  pairs.heirs[i] is none and pairs.ancestors[j] is none
}

// Every pair so far matches, and none was made in place of a closer one. If the two sides are the
// same, each pair is a function and itself.
spec fn is_fair(before: [Identity], after: [Identity], pairs: Pairs) -> Bool {
  pairs.heirs.size == before.size
    and pairs.ancestors.size == after.size
    and (every j, ancestor in pairs.ancestors {
      if ancestor is some(i) {
        closeness(before[i], after[j]) > 0 and (before != after or i == j)
      }
    })
    and every i in 0..before.size {
      every j in 0..after.size {
        are_unpaired(i, j, pairs) or is_settled(before, i, after, j, pairs)
      }
    }
}

// Pairing these two is fair, since they match, and neither has a closer match that's unpaired.
spec fn are_closest(before: [Identity], i: Int, after: [Identity], j: Int, pairs: Pairs) -> Bool {
  offered = closeness(before[i], after[j])
  offered > 0
    and (before != after or i == j)
    and (every other in 0..before.size {
      if pairs.heirs[other] is none { closeness(before[other], after[j]) <= offered }
    })
    and every other in 0..after.size {
      if pairs.ancestors[other] is none { closeness(before[i], after[other]) <= offered }
    }
}

spec fn unpaired_are_below(bar: Int, before: [Identity], after: [Identity], pairs: Pairs) -> Bool {
  every i in 0..before.size {
    every j in 0..after.size {
      if are_unpaired(i, j, pairs) { closeness(before[i], after[j]) < bar }
    }
  }
}

// Each round makes the pairs whose closeness is in one thousand, which starts here.
spec fn lowest(round: Round) -> Int { 8000 - 1000 * Int(round) }

spec fn least_percent(round: Round) -> Int {
  if round.resemblance is :alike { 50 } else { 0 }
}

// The earlier rounds have done all their work.
spec fn is_ready(round: Round, before: [Identity], after: [Identity], pairs: Pairs) -> Bool {
  is_fair(before, after, pairs) and unpaired_are_below(lowest(round) + 1000, before, after, pairs)
}

// The candidates are in order and have this key. They include every such function that's unpaired,
// up to `end`.
spec fn lists(
  candidates: [Candidate],
  round: Round,
  key: GroupKey,
  functions: [Identity],
  partners: [Size?],
  end: Int,
) -> Bool {
  (every one in candidates {
    one.at < end and one.shape == functions[one.at].shape and round.key(functions[one.at]) == key
  })
    and (every k in 0..candidates.size {
      every earlier in 0..k { candidates[earlier].at < candidates[k].at }
    })
    and every at in 0..end {
      if partners[at] is none and round.key(functions[at]) == key {
        any one in candidates { one.at == at }
      }
    }
}

// Each old function that's unpaired, up to `end`, has a group.
spec fn has_every_key(
  groups: Map<GroupKey, Group>,
  round: Round,
  before: [Identity],
  heirs: [Size?],
  end: Int,
) -> Bool {
  every i in 0..end {
    if heirs[i] is none { groups.has(round.key(before[i])) }
  }
}

spec fn is_untouched(group: Group, pairs: Pairs) -> Bool {
  (every one in group.before { pairs.heirs[one.at] is none })
    and every one in group.after { pairs.ancestors[one.at] is none }
}

// Where a group comes from, which the code that pairs it doesn't need to know.
spec data Scope { round: Round, key: GroupKey, before: List<Identity>, after: List<Identity> }

spec fn Scope.is_ready(self, pairs: Pairs) -> Bool { is_ready(@round, @before, @after, pairs) }

spec fn Scope.is_group(self, group: Group, pairs: Pairs) -> Bool {
  lists(group.before, @round, @key, @before, pairs.heirs, @before.size)
    and lists(group.after, @round, @key, @after, pairs.ancestors, @after.size)
}

spec fn Scope.is_new_group(self, group: Group, pairs: Pairs) -> Bool {
  @is_group(group, pairs) and is_untouched(group, pairs)
}

// The round has nothing more to do for the old functions that have this key.
spec fn Scope.is_finished(self, pairs: Pairs) -> Bool {
  every i in 0..@before.size {
    every j in 0..@after.size {
      if are_unpaired(i, j, pairs) and @round.key(@before[i]) == @key {
        closeness(@before[i], @after[j]) < lowest(@round)
      }
    }
  }
}

// No pair has been undone, and any new ones are fair and have this key.
spec fn Scope.allows(self, was: Pairs, now: Pairs) -> Bool {
  @is_ready(now)
    and @only_adds(@before, was.heirs, now.heirs)
    and @only_adds(@after, was.ancestors, now.ancestors)
}

spec fn Scope.only_adds(self, functions: [Identity], was: [Size?], now: [Size?]) -> Bool {
  every at in 0..functions.size {
    now[at] == was[at] or (was[at] is none and @round.key(functions[at]) == @key)
  }
}

// No unpaired candidate is more than `percent` alike to this shape.
spec fn has_none_above(
  percent: Int,
  shape: Shape,
  candidates: [Candidate],
  partners: [Size?],
) -> Bool {
  every one in candidates {
    if partners[one.at] is none { likeness(shape, one.shape) <= percent }
  }
}

// This heir is paired, or nothing that's left is alike enough.
spec fn is_done(heir: Candidate, group: Group, min_percent: Int, pairs: Pairs) -> Bool {
  pairs.ancestors[heir.at] is not none
    or has_none_above(min_percent - 1, heir.shape, group.before, pairs.heirs)
}

// The table of rounds agrees with README.md's order.
proof fn round_follows_closeness(round: Round, was: Identity, now: Identity) {
  about closeness(was, now), lowest(round)
  claim if closeness(was, now) < lowest(round) + 1000 {
    if round.key(was) == round.key(now) and likeness(was.shape, now.shape) >= least_percent(round) {
      closeness(was, now)
        == lowest(round)
          + (if round.resemblance is :exact { 0 } else { likeness(was.shape, now.shape) })
    } else {
      closeness(was, now) < lowest(round)
    }
  }
}

proof fn unique_names_are_closest(
  before: [Identity],
  i: Int,
  after: [Identity],
  j: Int,
  pairs: Pairs,
) {
  require pairs.heirs.size == before.size and pairs.ancestors.size == after.size
  require stayed(before, i, after, j)
  claim are_closest(before, i, after, j, pairs)
}

// Within a group, being more alike is being closer, and nothing outside the group is as close.
proof fn most_alike_are_closest(
  scope: Scope,
  group: Group,
  ancestor: Candidate,
  heir: Candidate,
  pairs: Pairs,
) {
  require scope.round.resemblance is not :exact
    and scope.is_ready(pairs)
    and scope.is_group(group, pairs)
  require group.before.has(ancestor)
    and group.after.has(heir)
    and are_unpaired(ancestor.at, heir.at, pairs)
  require likeness(heir.shape, ancestor.shape) >= least_percent(scope.round)
  require has_none_above(
    likeness(heir.shape, ancestor.shape),
    heir.shape,
    group.before,
    pairs.heirs,
  )
  require has_none_above(
    likeness(heir.shape, ancestor.shape),
    ancestor.shape,
    group.after,
    pairs.ancestors,
  )
  claim are_closest(scope.before, ancestor.at, scope.after, heir.at, pairs)

  prove if scope.before == scope.after {
    closeness(scope.before[heir.at], scope.after[heir.at]) == 8000
  }
}

// If nothing has changed, both sides of a group list the same functions in the same order.
proof fn first_unpaired_are_the_same(scope: Scope, group: Group, i: Int, pairs: Pairs) {
  require scope.is_ready(pairs) and scope.is_group(group, pairs)
  require 0 <= i < group.before.size and i < group.after.size
  require every k, one in group.before { (pairs.heirs[one.at] is none) == (k >= i) }
  require every k, one in group.after { (pairs.ancestors[one.at] is none) == (k >= i) }
  claim if scope.before == scope.after { group.before[i].at == group.after[i].at }
}
