// Finds all that a baseline allows and an earlier one didn't, and whether grants explain it.
import ./baseline { Baseline, Entry, Pattern, Points, Policy }
import ./grants { Grant, Grants, is_granted }
import ./ratchet { Function, Verdict, is_used, unused_entries }

// A change of policy, which no grant can explain.
pub type Loosening =
  | limit(was: Points, now: Points)
  | floor(was: Points, now: Points)
  | exclusion(Pattern)

// A function that's allowed more than it was.
pub data Rise {
  function: Function,
  was: Points,
  now: Points,
  grants: List<Grant>,  // those that end above `was`
  is_explained: Bool,
}

pub data Audit {
  loosenings: List<Loosening>,
  skipped: List<Text>,  // the skipped files whose functions would otherwise look deleted
  rises: List<Rise>,
  unused: List<Entry>,  // those that no function has yet, and the earlier baseline doesn't excuse
}

// The `skipped` files are still there, but behind a pyvenv.cfg or a symbolic link.
pub fn compare(
  earlier: Baseline,
  current: Baseline,
  functions: [Function],
  skipped: Set<Text>,
) -> Audit {
  claim result.loosenings.is_empty() == is_as_strict(earlier.policy, current.policy)

  // **Every rise is listed,** with the grants that bear on it, and nothing else is.
  claim if ratchet.review(earlier, functions) returns before {
    if ratchet.review(current, functions) returns after {
      (every i, now in after.verdicts {
        if now.allowance > before.verdicts[i].allowance {
          any rise in result.rises { describes(rise, before.verdicts[i], now) }
        }
      })
        and every rise in result.rises {
          rise.was < rise.now
            and any i, now in after.verdicts { describes(rise, before.verdicts[i], now) }
        }
    }
  }

  // A rise is explained just if the grants that are listed with it cover every point of it.
  claim every rise in result.rises {
    rise.is_explained == grants.are_all_granted(rise.grants, rise.was, rise.now)
  }

  // **Nothing is kept for later.** If it passes, each entry either belongs to a function that it
  // judged, or allows no more than the earlier baseline had for a new function, or had to spare
  // under that name.
  claim if result.passes() and ratchet.review(earlier, functions) returns before {
    if ratchet.review(current, functions) returns after {
      every at, entry in current.functions {
        is_used(after.verdicts, at)
          or entry.allowance <= earlier.policy.limit
          or any k, was in earlier.functions {
            not is_used(before.verdicts, k) and can_excuse(was, entry)
          }
      }
    }
  }

  // **Nothing drops out of sight.** A file is listed just if it's skipped, and one of its earlier
  // entries has lost its function.
  claim if ratchet.review(earlier, functions) returns before {
    every file: Text {
      result.skipped.has(file)
        == (skipped.has(file) and any at, entry in earlier.functions {
          entry.file == file and not is_used(before.verdicts, at)
        })
    }
  }

  // **Deleting is free.** Against itself, a baseline has no rise unless a file is skipped.
  claim if earlier == current and skipped.is_empty() { result.count() == 0 }

  before = ratchet.review(earlier, functions).verdicts
  after = ratchet.review(current, functions).verdicts
  var rises = List<Rise>()
  for i, now in after {
    if now.allowance > before[i].allowance { rises.push(Rise.of(before[i].allowance, now)) }
  }

  was_unused = unused_entries(earlier, before)
  Audit {
    loosenings: loosenings(earlier.policy, current.policy),
    skipped: Set.of(was_unused.map(entry => entry.file)).keys().filter(file => skipped.has(file)),
    rises,
    unused: unexcused(was_unused, unused_entries(current, after), earlier.policy.limit),
  }
}

spec fn is_as_strict(was: Policy, now: Policy) -> Bool {
  now.limit <= was.limit
    and now.floor <= was.floor
    and every pattern in now.exclude { was.exclude.has(pattern) }
}

spec fn describes(rise: Rise, was: Verdict, now: Verdict) -> Bool {
  rise.function == now.function
    and rise.was == was.allowance
    and rise.now == now.allowance
    and rise.grants == now.grants.filter(grant => grant.end > was.allowance)
}

fn Rise.of(was: Points, now: Verdict) -> Rise {
  listed: Grants = now.grants.filter(grant => grant.end > was)
  is_explained = grants.cover(listed, was, now.allowance)
  Rise { function: now.function, was, now: now.allowance, grants: listed, is_explained }
}

fn loosenings(was: Policy, now: Policy) -> List<Loosening> {
  claim result.is_empty() == is_as_strict(was, now)

  var found = List<Loosening>()
  if now.limit > was.limit { found.push(:limit(was.limit, now.limit)) }
  if now.floor > was.floor { found.push(:floor(was.floor, now.floor)) }
  for pattern in now.exclude {
    if not was.exclude.has(pattern) { _ = found.push_unique(:exclusion(pattern)) }
  }

  found
}

// The entries of `now` that are above the limit, and that none of `was` excuses. Among those of one
// file and name, the highest is compared with the highest, the second with the second, and so on.
fn unexcused(was: [Entry], now: [Entry], limit: Points) -> List<Entry> {
  claim every entry in result { now.has(entry) and entry.allowance > limit }
  claim every entry in now {
    entry.allowance <= limit or result.has(entry) or any one in was { can_excuse(one, entry) }
  }

  claim if was == now { result.is_empty() }

  (old_positions, new_positions) = (positions(was), positions(now))
  var found = List<Entry>()
  for at, entry in now {
    if entry.allowance <= limit { continue }

    name = (entry.file, entry.name)
    ahead = new_positions[name].count(
      k => now[k].allowance > entry.allowance or (now[k].allowance == entry.allowance and k < at)
    )
    is_excused = old_positions.get(name) is some(namesakes)
      and namesakes.count(k => was[k].allowance >= entry.allowance) > ahead
    if not is_excused { found.push(entry) }
  }

  found
}

spec fn can_excuse(was: Entry, now: Entry) -> Bool {
  was.file == now.file and was.name == now.name and was.allowance >= now.allowance
}

// Where the entries of each file and name are.
fn positions(entries: [Entry]) -> Map<(Text, Text), List<Size>> {
  claim every at, entry in entries {
    result.get((entry.file, entry.name)) is some(group) and group.has(at)
  }

  claim every name, group in result {
    every at in group {
      at < entries.size and (entries[at].file, entries[at].name) == name
    }
  }

  var found = Map<(Text, Text), List<Size>>()
  for at, entry in entries { found.get_or_insert((entry.file, entry.name), []).push(at) }
  found
}

pub fn Audit.count(self) -> Int {
  @loosenings.size + @skipped.size + @rises.size + @unused.size
}

pub fn Audit.unexplained(self) -> Int { @count() - @rises.count(rise => rise.is_explained) }

pub fn Audit.passes(self) -> Bool {
  claim result
    == (@loosenings.is_empty()
      and @skipped.is_empty()
      and @unused.is_empty()
      and every rise in @rises { rise.is_explained })

  @unexplained() == 0
}

// **Nothing gets in unrecorded.** If a check and an audit both pass, each point that a function
// scores above its earlier allowance is covered by a grant that the audit lists for it.
pub proof fn every_point_is_on_record(
  earlier: Baseline,
  current: Baseline,
  functions: [Function],
  skipped: Set<Text>,
  at: Size,
  point: Int,
) {
  require at < functions.size
  claim if ratchet.review(current, functions) returns checked and checked.passes() {
    if compare(earlier, current, functions, skipped) returns audited and audited.passes() {
      if ratchet.review(earlier, functions) returns before {
        if before.verdicts[at].allowance < point <= functions[at].score() {
          any rise in audited.rises {
            rise.function == functions[at] and is_granted(rise.grants, point)
          }
        }
      }
    }
  }
}
