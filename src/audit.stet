// Finds all that a baseline allows and an earlier one didn't, and whether grants explain it.
import ./baseline { Baseline, Pattern, Points, Policy }
import ./grants { Grant, Grants, is_granted }
import ./ratchet { Function, Verdict }

// A change of policy, which no grant can explain.
pub type Loosening =
  | limit(was: Points, now: Points)
  | floor(was: Points, now: Points)
  | exclusion(Pattern)

// A function that's allowed more than it was.
pub data Rise {
  function: Function,
  was: Points,
  now: Points,
  grants: List<Grant>,  // those that end above `was`
  is_explained: Bool,
}

pub data Audit { loosenings: List<Loosening>, rises: List<Rise> }

pub fn compare(earlier: Baseline, current: Baseline, functions: [Function]) -> Audit {
  claim result.loosenings.is_empty() == is_as_strict(earlier.policy, current.policy)

  // **Every rise is listed,** with the grants that bear on it, and nothing else is.
  claim if ratchet.review(earlier, functions) returns before {
    if ratchet.review(current, functions) returns after {
      (every i, now in after.verdicts {
        if now.allowance > before.verdicts[i].allowance {
          any rise in result.rises { describes(rise, before.verdicts[i], now) }
        }
      })
        and every rise in result.rises {
          rise.was < rise.now
            and any i, now in after.verdicts { describes(rise, before.verdicts[i], now) }
        }
    }
  }

  // A rise is explained just if the grants that are listed with it cover every point of it.
  claim every rise in result.rises {
    rise.is_explained == grants.are_all_granted(rise.grants, rise.was, rise.now)
  }

  before = ratchet.review(earlier, functions).verdicts
  after = ratchet.review(current, functions).verdicts
  var rises = List<Rise>()
  for i, now in after {
    if now.allowance > before[i].allowance { rises.push(Rise.of(before[i].allowance, now)) }
  }

  Audit { loosenings: loosenings(earlier.policy, current.policy), rises }
}

spec fn is_as_strict(was: Policy, now: Policy) -> Bool {
  now.limit <= was.limit
    and now.floor <= was.floor
    and every pattern in now.exclude { was.exclude.has(pattern) }
}

spec fn describes(rise: Rise, was: Verdict, now: Verdict) -> Bool {
  rise.function == now.function
    and rise.was == was.allowance
    and rise.now == now.allowance
    and rise.grants == now.grants.filter(grant => grant.end > was.allowance)
}

fn Rise.of(was: Points, now: Verdict) -> Rise {
  listed: Grants = now.grants.filter(grant => grant.end > was)
  is_explained = grants.cover(listed, was, now.allowance)
  Rise { function: now.function, was, now: now.allowance, grants: listed, is_explained }
}

fn loosenings(was: Policy, now: Policy) -> List<Loosening> {
  claim result.is_empty() == is_as_strict(was, now)

  var found = List<Loosening>()
  if now.limit > was.limit { found.push(:limit(was.limit, now.limit)) }
  if now.floor > was.floor { found.push(:floor(was.floor, now.floor)) }
  for pattern in now.exclude {
    if not was.exclude.has(pattern) { _ = found.push_unique(:exclusion(pattern)) }
  }

  found
}

pub fn Audit.unexplained(self) -> Int {
  @loosenings.size + @rises.count(rise => not rise.is_explained)
}

pub fn Audit.passes(self) -> Bool {
  claim result == (@loosenings.is_empty() and every rise in @rises { rise.is_explained })

  @unexplained() == 0
}

// **Nothing gets in unrecorded.** If a check and an audit both pass, each point that a function
// scores above its earlier allowance is covered by a grant that the audit lists for it.
pub proof fn every_point_is_on_record(
  earlier: Baseline,
  current: Baseline,
  functions: [Function],
  at: Size,
  point: Int,
) {
  require at < functions.size
  claim if ratchet.review(current, functions) returns checked and checked.passes() {
    if compare(earlier, current, functions) returns audited and audited.passes() {
      if ratchet.review(earlier, functions) returns before {
        if before.verdicts[at].allowance < point <= functions[at].score() {
          any rise in audited.rises {
            rise.function == functions[at] and is_granted(rise.grants, point)
          }
        }
      }
    }
  }
}

// **Nothing is kept for later.** If an audit passes, each entry either belongs to a function that
// it judged, or allows no more than the earlier baseline had for a new function or for that name.
pub proof fn nothing_is_kept_for_later(
  earlier: Baseline,
  current: Baseline,
  functions: [Function],
  at: Size,
) {
  require at < current.functions.size
  claim if compare(earlier, current, functions) returns audited and audited.passes() {
    if ratchet.review(current, functions) returns after {
      entry = current.functions[at]
      (any verdict in after.verdicts { verdict.ancestor == at })
        or entry.allowance <= earlier.policy.limit
        or any was in earlier.functions {
          was.file == entry.file and was.name == entry.name and was.allowance >= entry.allowance
        }
    }
  }
}
