// Works out which function in the baseline became which function in the code.
part proofs/pairing

import ./pairs { Pairs }
import ./shape { Shape, likeness }

// On Python's standard library, nine in ten branching functions stay this alike when a statement
// is replaced, and one in a hundred is this alike to any of a hundred from other files.
const min_percent_alike = 50

// All that a function is recognized by.
pub data Identity { file: Text, name: Text, shape: Shape }

pub fn Identity.full_name(self) -> (Text, Text) { (@file, @name) }

type Resemblance = any_shape | alike | exact

// Each round pairs what the earlier ones left. A file can define a name several times, as for a
// property's getter and setter or a function's overloads, and the first three rounds sort those
// out. Two are of the same kind if both are stubs, or neither is. A name in another file counts for
// less than an exact structure, since one `main` may have nothing to do with the next.
table Round          | same_file: Bool | same_name: Bool | same_kind: Bool | resemblance: Resemblance {
  unchanged          | true            | true            | false           | :exact
  edited             | true            | true            | true            | :any_shape
  filled_or_emptied  | true            | true            | false           | :any_shape
  moved              | false           | true            | false           | :exact
  renamed            | true            | false           | false           | :exact
  moved_and_renamed  | false           | false           | false           | :exact
  moved_and_edited   | false           | true            | false           | :any_shape
  renamed_and_edited | false           | false           | false           | :alike
}

pub fn pair(before: [Identity], after: [Identity]) -> Pairs {
  claim result.heirs.size == before.size and result.ancestors.size == after.size

  // **One heir.** No two new functions descend from the same old one.
  claim every i in 0..after.size {
    every j in 0..i {
      result.ancestors[i] is none or result.ancestors[i] != result.ancestors[j]
    }
  }

  // A function that stays where it was is never taken for another, or for a new one.
  claim every i in 0..before.size {
    every j in 0..after.size {
      if stayed(before, i, after, j) { result.ancestors[j] == i }
    }
  }

  // Nor is one that's only moved or renamed.
  claim every i in 0..before.size {
    every j in 0..after.size {
      if only_moved(before, i, after, j) { result.ancestors[j] == i }
    }
  }

  // Nor is one that keeps its name, wherever it goes and however much it's edited.
  claim every i in 0..before.size {
    every j in 0..after.size {
      if kept_its_name(before, i, after, j) { result.ancestors[j] == i }
    }
  }

  // If nothing has changed, each function is its own ancestor, even among twins of one name.
  claim if before == after {
    every j, ancestor in result.ancestors { ancestor == j }
  }

  // **Only a match inherits.** The two share a name or have similar structures, though they may be
  // unrelated for all that.
  claim every j, ancestor in result.ancestors {
    if ancestor is some(i) { closeness(before[i], after[j]) > 0 }
  }

  // **The closest pair first.** Two that match are only kept apart if one of them has a partner
  // that's at least as close.
  claim every i in 0..before.size {
    every j in 0..after.size {
      if closeness(before[i], after[j]) > 0 { is_settled(before, i, after, j, result) }
    }
  }

  // **A stub is a last resort.** Among one file's functions of one name, if an old and a new one
  // are both stubs, or both aren't, then at least one of them has a partner of its own kind there.
  claim every i, was in before {
    every j, now in after {
      if are_peers(was, now) {
        (result.heirs[i] is some(heir) and are_peers(was, after[heir]))
          or (result.ancestors[j] is some(ancestor) and are_peers(before[ancestor], now))
      }
    }
  }

  var pairs = pair_unique_names(before, after)
  for done, round in Round.all {
    invariant is_fair(before, after, pairs)

    // Each round uses up another thousand of the closeness scale, from the top.
    invariant unpaired_are_below(9000 - 1000 * done, before, after, pairs)

    pair_round(round, before, after, edit pairs)
  }

  prove if before == after {
    every j in 0..after.size { closeness(before[j], after[j]) == 8000 }
  }

  pairs
}

spec fn are_peers(was: Identity, now: Identity) -> Bool {
  was.file == now.file and was.name == now.name and was.shape.is_stub() == now.shape.is_stub()
}

// README.md's order of preference, as a number. It's 0 for two that don't match at all.
spec fn closeness(was: Identity, now: Identity) -> Int {
  opaque
  (same_file, same_name) = (was.file == now.file, was.name == now.name)
  same_structure = was.shape.digest == now.shape.digest
  percent = likeness(was.shape, now.shape)

  if same_file and same_name {
    same_kind = was.shape.is_stub() == now.shape.is_stub()
    return if same_structure { 8000 } else if same_kind { 7000 + percent } else { 6000 + percent }
  }

  if same_structure {
    return if same_name { 5000 } else if same_file { 4000 } else { 3000 }
  }

  if same_name { return 2000 + percent }
  if percent >= 50 { 1000 + percent } else { 0 }
}

// One of these two has a partner that's at least as close as the other is.
spec fn is_settled(before: [Identity], i: Int, after: [Identity], j: Int, pairs: Pairs) -> Bool {
  offered = closeness(before[i], after[j])
  (pairs.heirs[i] is some(heir) and closeness(before[i], after[heir]) >= offered)
    or (pairs.ancestors[j] is some(ancestor) and closeness(before[ancestor], after[j]) >= offered)
}

spec fn has_unique_name(functions: [Identity], at: Int) -> Bool {
  0 <= at < functions.size and every other in 0..functions.size {
    other == at or functions[other].full_name() != functions[at].full_name()
  }
}

// These two have the same file and name, and no other function does.
spec fn stayed(before: [Identity], i: Int, after: [Identity], j: Int) -> Bool {
  has_unique_name(before, i)
    and has_unique_name(after, j)
    and before[i].file == after[j].file
    and before[i].name == after[j].name
}

// These two have the same structure, whatever their files and names, and neither has a rival.
pub spec fn only_moved(before: [Identity], i: Int, after: [Identity], j: Int) -> Bool {
  before[i].shape.digest == after[j].shape.digest
    and (every other in 0..after.size { other == j or not is_rival(before, i, after, other) })
    and every other in 0..before.size { other == i or not is_rival(after, j, before, other) }
}

// Whether `others[other]` could be taken for `own[at]`. It could if it has the same file and name,
// or if it has the same structure and hasn't stayed where it was.
spec fn is_rival(own: [Identity], at: Int, others: [Identity], other: Int) -> Bool {
  (own[at].file == others[other].file and own[at].name == others[other].name)
    or (own[at].shape.digest == others[other].shape.digest
      and not any k in 0..own.size { stayed(own, k, others, other) })
}

// These two have the same name, whatever their files and structures, and neither has a rival.
pub spec fn kept_its_name(before: [Identity], i: Int, after: [Identity], j: Int) -> Bool {
  before[i].name == after[j].name
    and (every other in 0..after.size { other == j or not is_name_rival(before, i, after, other) })
    and every other in 0..before.size { other == i or not is_name_rival(after, j, before, other) }
}

// Whether `others[other]` has the name or the structure of `own[at]`, and hasn't stayed where it
// was.
spec fn is_name_rival(own: [Identity], at: Int, others: [Identity], other: Int) -> Bool {
  (own[at].name == others[other].name or own[at].shape.digest == others[other].shape.digest)
    and not any k in 0..own.size { k != at and stayed(own, k, others, other) }
}

// This settles nearly every function in an ordinary run, and leaves the rounds little to group.
fn pair_unique_names(before: [Identity], after: [Identity]) -> Pairs {
  claim is_fair(before, after, result)

  (old_positions, new_positions) = (positions(before), positions(after))
  var pairs = Pairs(before.size, after.size)
  for heir, function in after {
    invariant is_fair(before, after, pairs)

    name = function.full_name()
    if old_positions.get(name) is some(:only(ancestor))
        and new_positions.get(name) is some(:only(_)) {
      proof unique_names_are_closest(before, ancestor, after, heir, pairs)
      pairs.offer(ancestor, heir)
    }
  }

  pairs
}

type Position = only(Size) | several

fn positions(functions: [Identity]) -> Map<(Text, Text), Position> {
  claim every name, position in result {
    if position is :only(at) {
      has_unique_name(functions, at) and functions[at].full_name() == name
    }
  }

  var found = Map<(Text, Text), Position>()
  for at, function in functions {
    invariant every i in 0..at { found.has(functions[i].full_name()) }
    invariant every seen, position in found {
      if position is :only(first) {
        first < at and every i in 0..at { (functions[i].full_name() == seen) == (i == first) }
      }
    }

    name = function.full_name()
    found[name] = if found.has(name) { :several } else { :only(at) }
  }

  found
}

data Candidate { at: Size, shape: Shape }

// Functions that have in common all that a round asks for.
data Group { before: List<Candidate> = [], after: List<Candidate> = [] }
data GroupKey { file: Text?, name: Text?, is_stub: Bool?, digest: [u8; 8]? }

fn Round.key(self, function: Identity) -> GroupKey {
  GroupKey {
    file: if @same_file { function.file } else { none },
    name: if @same_name { function.name } else { none },
    is_stub: if @same_kind { function.shape.is_stub() } else { none },
    digest: if @resemblance is :exact { function.shape.digest } else { none },
  }
}

fn pair_round(round: Round, before: [Identity], after: [Identity], edit pairs: Pairs) {
  proved require is_ready(round, before, after, pairs)
  claim is_fair(before, after, pairs) and unpaired_are_below(lowest(round), before, after, pairs)

  groups = unpaired_groups(round, before, after, pairs)
  for key, group in groups {
    invariant is_ready(round, before, after, pairs)
      and has_every_key(groups, round, before, pairs.heirs, before.size)
    invariant every other, waiting in groups {
      scope = Scope { round, key: other, before, after }
      if _rest.has(other) { scope.is_new_group(waiting, pairs) } else { scope.is_finished(pairs) }
    }

    scope: ProofOnly<Scope> = proof_only(Scope { round, key, before, after })
    match round.resemblance {
      :exact => pair_in_order(group, edit pairs, scope)
      :alike => pair_closest(group, min_percent_alike, edit pairs, scope)
      :any_shape => pair_closest(group, 0, edit pairs, scope)
    }
  }
}

fn unpaired_groups(
  round: Round,
  before: [Identity],
  after: [Identity],
  pairs: Pairs,
) -> Map<GroupKey, Group> {
  proved require pairs.heirs.size == before.size and pairs.ancestors.size == after.size
  claim has_every_key(result, round, before, pairs.heirs, before.size)
  claim every key, group in result {
    Scope { round, key, before, after }.is_new_group(group, pairs)
  }

  var groups = Map<GroupKey, Group>()
  for at, function in before {
    invariant has_every_key(groups, round, before, pairs.heirs, at)
    invariant every key, group in groups {
      lists(group.before, round, key, before, pairs.heirs, at)
        and is_untouched(group, pairs)
        and group.after.is_empty()
    }

    if pairs.heirs[at] is not none { continue }
    groups.get_or_insert(round.key(function), Group {}).before
      .push(Candidate { at, shape: function.shape })
  }

  for at, function in after {
    invariant has_every_key(groups, round, before, pairs.heirs, before.size)
    invariant every key, group in groups {
      lists(group.before, round, key, before, pairs.heirs, before.size)
        and lists(group.after, round, key, after, pairs.ancestors, at)
        and is_untouched(group, pairs)
    }

    if pairs.ancestors[at] is not none { continue }
    edit group = groups.get(round.key(function)) else continue
    group.after.push(Candidate { at, shape: function.shape })
  }

  groups
}

fn pair_in_order(group: Group, edit pairs: Pairs, scope: ProofOnly<Scope>) {
  proved require scope.round.resemblance is :exact
  proved require scope.is_ready(pairs) and scope.is_new_group(group, pairs)
  claim scope.allows(old pairs, pairs) and scope.is_finished(pairs)

  for i, ancestor in group.before {
    // The old side is paired up to this point, and no further.
    invariant every k, one in group.before { (pairs.heirs[one.at] is none) == (k >= i) }

    // So is the new side.
    invariant every k, one in group.after { (pairs.ancestors[one.at] is none) == (k >= i) }

    heir = group.after.get(i) else return
    proof first_unpaired_are_the_same(scope, group, i, pairs)
    pairs.offer(ancestor.at, heir.at)
  }
}

// Has the effect of taking the most alike pair again and again, but without listing every pair,
// which a large refactoring has too many of. It follows a chain of ever closer pairs until it
// reaches two functions that are each other's closest.
fn pair_closest(group: Group, min_percent: Int, edit pairs: Pairs, scope: ProofOnly<Scope>) {
  proved require scope.round.resemblance is not :exact and min_percent == least_percent(scope.round)
  proved require scope.is_ready(pairs) and scope.is_group(group, pairs)
  claim scope.allows(old pairs, pairs) and scope.is_finished(pairs)

  for done, start in group.after {
    invariant scope.allows(old pairs, pairs)
    invariant every k in 0..done { is_done(group.after[k], group, min_percent, pairs) }

    if pairs.ancestors[start.at] is not none { continue }
    var chain: List<Candidate> = [start]
    while chain.pop() is some(heir) {
      invariant scope.allows(old pairs, pairs)
      invariant every k in 0..done { is_done(group.after[k], group, min_percent, pairs) }
      invariant every one in chain { group.after.has(one) }
      invariant chain.first() == start or is_done(start, group, min_percent, pairs)

      ancestor = closest(heir.shape, group.before, pairs.heirs) else continue
      if heir.shape.percent_alike(ancestor.shape) < min_percent { continue }

      rival =
        closest(ancestor.shape, group.after, pairs.ancestors) else panic("the heir is unpaired")
      if rival.at == heir.at {
        proof most_alike_are_closest(scope, group, ancestor, heir, pairs)
        pairs.offer(ancestor.at, heir.at)
      } else {
        chain.extend([heir, rival])
      }
    }
  }
}

// Returns the most alike of the candidates that have no partner. A tie has to go to the first, or a
// chain could go round in a circle.
fn closest(shape: Shape, candidates: [Candidate], partners: [Size?]) -> Candidate? {
  proved require every one in candidates { one.at < partners.size }
  claim if result is some(best) { candidates.has(best) and partners[best.at] is none }
  claim has_none_above(
    if result is some(best) { likeness(shape, best.shape) } else { -1 },
    shape,
    candidates,
    partners,
  )

  var best: Candidate? = none, best_percent = -1
  for done, candidate in candidates {
    invariant best_percent == if best is some(one) { likeness(shape, one.shape) } else { -1 }
    invariant every k in 0..done {
      if partners[candidates[k].at] is none { likeness(shape, candidates[k].shape) <= best_percent }
    }

    if partners[candidate.at] is not none { continue }
    percent = shape.percent_alike(candidate.shape)
    if percent > best_percent {
      best = candidate
      best_percent = percent
    }
  }

  best
}
