// The rules of the ratchet: what each function is allowed, who offends, and the next baseline.
import ./baseline { Baseline, Entry, Points, Policy }
import ./grants { Grants }
import ./pairing { Identity }
import ./score
import ./syntax { Mark }

// A function as it is in the code today.
pub data Function { identity: Identity, line: u32, marks: List<Mark> }

pub fn Function.score(self) -> Int { score.total(@marks) }

pub fn Function.place(self) -> Text { "{@identity.file}:{@line}" }

// The first baseline accepts the code as it is.
pub fn first_baseline(policy: Policy, functions: [Function]) -> Baseline {
  claim result.policy == policy and result.functions.size == functions.size

  // Each function is allowed its score, and has no slack above the floor.
  claim every i, entry in result.functions {
    entry.identity() == functions[i].identity
      and entry.allowance == max(score.total(functions[i].marks), policy.floor)
  }

  claim every entry in result.functions { entry.grants.is_empty() }

  entries =
    functions.map(function => Entry.of(function.identity, max(function.score(), policy.floor)))
  Baseline { policy, functions: entries }
}

pub data Verdict {
  function: Function,
  ancestor: Size?,  // the entry of the baseline that the allowance comes from
  allowance: Points,
  grants: Grants,  // those of that entry that haven't been paid back
}

pub fn Verdict.offends(self) -> Bool { @function.score() > @allowance }

pub data Review { verdicts: List<Verdict>, tightened: Baseline }

pub fn review(baseline: Baseline, functions: [Function]) -> Review {
  // Every function is judged, by its ancestor's allowance or else by the limit.
  claim result.verdicts.size == functions.size
  claim every i, verdict in result.verdicts { verdict.function == functions[i] }
  claim every verdict in result.verdicts {
    if verdict.ancestor is some(at) {
      at < baseline.functions.size and verdict.allowance == baseline.functions[at].allowance
    } else {
      verdict.allowance == baseline.policy.limit
    }
  }

  // A function's ancestor is the one that pairing finds, so all of that module's claims apply.
  spec before = baseline.functions.map(entry => entry.identity())
  spec after = functions.map(function => function.identity)
  claim result.verdicts.map(verdict => verdict.ancestor) == pairing.pair(before, after).ancestors

  // **It follows the function.** One that's only moved or renamed keeps its own allowance.
  claim every i, entry in baseline.functions {
    every j, verdict in result.verdicts {
      if pairing.only_moved(before, i, after, j) { verdict.allowance == entry.allowance }
    }
  }

  // Nor can one that keeps its name get a new allowance by moving, however much it's edited.
  claim every i, entry in baseline.functions {
    every j, verdict in result.verdicts {
      if pairing.kept_its_name(before, i, after, j) { verdict.allowance == entry.allowance }
    }
  }

  // If no function has changed its file, name or structure, each has its own entry.
  claim if before == after {
    every i, verdict in result.verdicts { verdict.ancestor == i }
  }

  // **One heir.** No entry passes its allowance to two functions.
  claim every i, verdict in result.verdicts {
    every j in 0..i {
      verdict.ancestor is none or verdict.ancestor != result.verdicts[j].ancestor
    }
  }

  // **Never raised.** The next baseline has the same policy and an entry for each function, and
  // allows none of them more than this one did.
  claim result.tightened.policy == baseline.policy
  claim result.tightened.functions.size == functions.size
  claim every i, entry in result.tightened.functions {
    entry.identity() == functions[i].identity and entry.allowance <= result.verdicts[i].allowance
  }

  // The same, as someone who compares the two files would see it, and without trusting the pairing.
  claim every i, was in baseline.functions {
    every j, now in result.tightened.functions {
      if is_only_entry(baseline.functions, i, was)
          and is_only_entry(result.tightened.functions, j, was) {
        now.allowance <= was.allowance
      }
    }
  }

  // **Tight, but fair.** It leaves no slack above the floor, and takes no points that are in use.
  claim every i, entry in result.tightened.functions {
    entry.allowance <= max(functions[i].score(), baseline.policy.floor)
      and entry.allowance >= min(functions[i].score(), result.verdicts[i].allowance)
  }

  // **The floor.** No allowance is lowered past it, and one that's already under it stays as it is.
  claim every i, entry in result.tightened.functions {
    entry.allowance >= baseline.policy.floor or entry.allowance == result.verdicts[i].allowance
  }

  // **Grants go with the allowance.** A function holds what's left of its one ancestor's, so no two
  // functions hold the same grant.
  claim every verdict in result.verdicts {
    if verdict.ancestor is some(at) {
      verdict.grants == grants.left_at(baseline.functions[at].grants, verdict.allowance)
    } else {
      verdict.grants.is_empty()
    }
  }

  // **Paid back for good.** The next baseline has only what's left of those at the new allowance.
  claim every i, entry in result.tightened.functions {
    entry.grants == grants.left_at(result.verdicts[i].grants, entry.allowance)
  }

  // The same, a point at a time: an update saves no granted point that wasn't both granted and
  // allowed before it, or that isn't allowed after it.
  claim every i, entry in result.tightened.functions {
    every point: Int {
      if grants.is_granted(entry.grants, point) {
        result.verdicts[i].ancestor is some(at)
          and grants.is_granted(baseline.functions[at].grants, point)
          and point <= min(baseline.functions[at].allowance, entry.allowance)
      }
    }
  }

  pairs = pairing.pair(
    baseline.functions.map(entry => entry.identity()),
    functions.map(function => function.identity),
  )

  verdicts = List.filled_by(functions.size, i => judge(baseline, functions[i], pairs.ancestors[i]))
  entries = verdicts.map(verdict => verdict.tightened(baseline.policy.floor))
  Review { verdicts, tightened: Baseline { policy: baseline.policy, functions: entries } }
}

// The entry at this position has the file and name of `wanted`, and no other entry does.
spec fn is_only_entry(entries: [Entry], at: Int, wanted: Entry) -> Bool {
  every i, entry in entries {
    (entry.file == wanted.file and entry.name == wanted.name) == (i == at)
  }
}

fn judge(baseline: Baseline, function: Function, ancestor: Size?) -> Verdict {
  at = ancestor
    else return Verdict { function, ancestor, allowance: baseline.policy.limit, grants: [] }

  entry = baseline.functions[at]
  held = grants.left_at(entry.grants, entry.allowance)
  Verdict { function, ancestor, allowance: entry.allowance, grants: held }
}

// An offender is saved too, with the allowance that it's over, so that it goes on offending.
fn Verdict.tightened(self, floor: Points) -> Entry {
  Entry.of(@function.identity, min(@allowance, max(@function.score(), floor)), @grants)
}

pub fn Review.passes(self) -> Bool {
  claim result
    == every verdict in @verdicts { score.total(verdict.function.marks) <= verdict.allowance }

  not @verdicts.any(verdict => verdict.offends())
}

// The entries that no function descends from, in their order.
pub fn unused_entries(baseline: Baseline, verdicts: [Verdict]) -> List<Entry> {
  claim every at, entry in baseline.functions { is_used(verdicts, at) or result.has(entry) }
  claim every entry in result {
    any at, one in baseline.functions { one == entry and not is_used(verdicts, at) }
  }

  used = Set.of(verdicts.filter_map(verdict => verdict.ancestor))
  var found = List<Entry>()
  for at, entry in baseline.functions {
    if not used.has(at) { found.push(entry) }
  }

  found
}

pub spec fn is_used(verdicts: [Verdict], at: Int) -> Bool {
  any verdict in verdicts { verdict.ancestor == at }
}

// What a function should be judged by, once a change to the baseline is saved.
pub data Due { allowance: Points, grants: Grants }

// Whether this baseline gives each function what it's due. A changed entry could change who pairs
// with whom, and ties in pairing aren't proved, so `grant` and `update --only` ask before they
// save.
pub fn gives_each_its_due(baseline: Baseline, functions: [Function], dues: [Due]) -> Bool {
  require dues.size == functions.size
  claim if review(baseline, functions) returns after {
    result == every i, now in after.verdicts {
      now.allowance == dues[i].allowance and now.grants == dues[i].grants
    }
  }

  for i, now in review(baseline, functions).verdicts {
    if now.allowance != dues[i].allowance or now.grants != dues[i].grants { return false }
  }

  true
}

// **A fair start.** The code that a baseline was made from passes, whatever the limit is, and an
// update has nothing to change.
pub proof fn first_baseline_fits(policy: Policy, functions: [Function]) {
  claim if first_baseline(policy, functions) returns first {
    if review(first, functions) returns outcome { outcome.passes() and outcome.tightened == first }
  }
}

// A second update of the same code changes nothing, and finds the same offenders.
pub proof fn one_update_is_enough(baseline: Baseline, functions: [Function]) {
  claim if review(baseline, functions) returns once {
    if review(once.tightened, functions) returns twice {
      twice.tightened == once.tightened and every i in 0..functions.size {
        twice.verdicts[i].offends() == once.verdicts[i].offends()
      }
    }
  }
}
