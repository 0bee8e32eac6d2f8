// Works out which function in the baseline became which function in the code.
import ./pairs { Pairs }
import ./shape { Shape }

// On Python's standard library, nine in ten branching functions stay this alike when a statement
// is replaced, and one in a hundred is this alike to any of a hundred from other files.
const min_percent_alike = 50

// All that a function is recognized by.
pub data Identity { file: Text, name: Text, shape: Shape }

pub fn Identity.full_name(self) -> (Text, Text) { (@file, @name) }

type Resemblance = any_shape | alike | exact

// Each round pairs what the earlier ones left. A file can define a name several times, as for a
// property's getter and setter, and the first two rounds sort those out. A name in another file
// isn't enough by itself, since one `main` has nothing to do with the next.
table Round          | same_file: Bool | same_name: Bool | resemblance: Resemblance {
  unchanged          | true            | true            | :exact
  edited             | true            | true            | :any_shape
  moved              | false           | true            | :exact
  renamed            | true            | false           | :exact
  moved_and_renamed  | false           | false           | :exact
  moved_and_edited   | false           | true            | :alike
  renamed_and_edited | false           | false           | :alike
}

pub fn pair(before: [Identity], after: [Identity]) -> Pairs {
  claim result.heirs.size == before.size and result.ancestors.size == after.size

  // **One heir.** No two new functions descend from the same old one.
  claim every i in 0..after.size {
    every j in 0..i {
      result.ancestors[i] is none or result.ancestors[i] != result.ancestors[j]
    }
  }

  // A function that stays where it was is never taken for another, or for a new one.
  claim every i in 0..before.size {
    every j in 0..after.size {
      if stayed(before, i, after, j) { result.ancestors[j] == i }
    }
  }

  var pairs = pair_unique_names(before, after)
  for round in Round.all {
    for _, group in unpaired_groups(round, before, after, pairs) {
      match round.resemblance {
        :exact => pair_in_order(group, edit pairs)
        :alike => pair_closest(group, min_percent_alike, edit pairs)
        :any_shape => pair_closest(group, 0, edit pairs)
      }
    }
  }

  pairs
}

spec fn has_unique_name(functions: [Identity], at: Int) -> Bool {
  0 <= at < functions.size and every other in 0..functions.size {
    other == at or functions[other].full_name() != functions[at].full_name()
  }
}

// These two have the same file and name, and no other function does.
spec fn stayed(before: [Identity], i: Int, after: [Identity], j: Int) -> Bool {
  has_unique_name(before, i)
    and has_unique_name(after, j)
    and before[i].file == after[j].file
    and before[i].name == after[j].name
}

// This settles nearly every function in an ordinary run, and leaves the rounds little to group.
fn pair_unique_names(before: [Identity], after: [Identity]) -> Pairs {
  claim result.heirs.size == before.size and result.ancestors.size == after.size
  claim every i in 0..before.size {
    every j in 0..after.size {
      if stayed(before, i, after, j) { result.ancestors[j] == i }
    }
  }

  (old_positions, new_positions) = (positions(before), positions(after))
  var pairs = Pairs(before.size, after.size)
  for heir, function in after {
    invariant every j in heir..after.size { pairs.ancestors[j] is none }
    invariant every i in 0..before.size {
      if pairs.heirs[i] is some(j) { j < heir and before[i].full_name() == after[j].full_name() }
    }

    invariant every i in 0..before.size {
      every j in 0..heir {
        if stayed(before, i, after, j) { pairs.ancestors[j] == i }
      }
    }

    name = function.full_name()
    if old_positions.get(name) is some(:only(ancestor))
        and new_positions.get(name) is some(:only(_)) {
      pairs.offer(ancestor, heir)
    }
  }

  pairs
}

type Position = only(Size) | several

fn positions(functions: [Identity]) -> Map<(Text, Text), Position> {
  claim every name, position in result {
    if position is :only(at) { at < functions.size and functions[at].full_name() == name }
  }

  claim every at, function in functions {
    if has_unique_name(functions, at) { result.get(function.full_name()) == Position.only(at) }
  }

  var found = Map<(Text, Text), Position>()
  for at, function in functions {
    invariant every seen, _ in found {
      any i in 0..at { functions[i].full_name() == seen }
    }

    name = function.full_name()
    found[name] = if found.has(name) { :several } else { :only(at) }
  }

  found
}

data Candidate { at: Size, shape: Shape }

// Functions that have in common all that a round asks for.
data Group { before: List<Candidate> = [], after: List<Candidate> = [] }
data GroupKey { file: Text?, name: Text?, digest: [u8; 8]? }

fn Round.key(self, function: Identity) -> GroupKey {
  GroupKey {
    file: if @same_file { function.file } else { none },
    name: if @same_name { function.name } else { none },
    digest: if @resemblance is :exact { function.shape.digest } else { none },
  }
}

fn unpaired_groups(
  round: Round,
  before: [Identity],
  after: [Identity],
  pairs: Pairs,
) -> Map<GroupKey, Group> {
  var groups = Map<GroupKey, Group>()
  for at, function in before {
    if pairs.heirs[at] is not none { continue }
    groups.get_or_insert(round.key(function), Group {}).before
      .push(Candidate { at, shape: function.shape })
  }

  for at, function in after {
    if pairs.ancestors[at] is not none { continue }
    edit group = groups.get(round.key(function)) else continue
    group.after.push(Candidate { at, shape: function.shape })
  }

  groups
}

fn pair_in_order(group: Group, edit pairs: Pairs) {
  for i, ancestor in group.before {
    heir = group.after.get(i) else return
    pairs.offer(ancestor.at, heir.at)
  }
}

// Has the effect of taking the most alike pair again and again, but without listing every pair,
// which a large refactoring has too many of. It follows a chain of ever closer pairs until it
// reaches two functions that are each other's closest.
fn pair_closest(group: Group, min_percent: Int, edit pairs: Pairs) {
  for start in group.after {
    if pairs.ancestors[start.at] is not none { continue }
    var chain: List<Candidate> = [start]
    while chain.pop() is some(heir) {
      ancestor = closest(heir.shape, group.before, pairs.heirs) else continue
      if heir.shape.percent_alike(ancestor.shape) < min_percent { continue }

      rival =
        closest(ancestor.shape, group.after, pairs.ancestors) else panic("the heir is unpaired")
      if rival.at == heir.at {
        pairs.offer(ancestor.at, heir.at)
      } else {
        chain.extend([heir, rival])
      }
    }
  }
}

// Returns the most alike of the candidates that have no partner. A tie has to go to the first, or a
// chain could go round in a circle.
fn closest(shape: Shape, candidates: [Candidate], partners: [Size?]) -> Candidate? {
  var best: Candidate? = none, best_percent = -1
  for candidate in candidates {
    if partners[candidate.at] is not none { continue }
    percent = shape.percent_alike(candidate.shape)
    if percent > best_percent {
      best = candidate
      best_percent = percent
    }
  }

  best
}
