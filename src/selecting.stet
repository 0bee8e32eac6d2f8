// Decides which functions `update --only` saves, and which have to wait.
//
// Nothing can tell a move from one person's deletion and another's addition, so a move waits unless
// both of its files are named. Its old entry is kept, and the function goes on inheriting from it.
//
// That affects the twins that come after it, with the same name and file. Such twins take their
// file's entries in order, so if a later one is saved, the one that's waiting takes its entry, and
// leaves it the old one. That trade is allowed only if it alters nothing. Otherwise the later twin
// waits too.
import ./baseline { Baseline, Entry }
import ./pairing { Identity }
import ./ratchet { Review, Verdict }

// What becomes of a function's tightened entry.
pub type Outcome =
  | saved
  | unrelated                     // neither its file nor its ancestor's is named
  | waiting_move(ancestor: Size)  // just one of them is
  | waiting_twin                  // an earlier twin is waiting, and would be altered by taking it

// The part of an update that's carried out.
pub data Selection {
  outcomes: List<Outcome>,  // for each function
  stand_ins: List<Size>,    // for each function, the one that will pair with its entry
  is_kept: List<Bool>,      // for each entry of the old baseline, whether it stays as it is
}

// The positions of a function whose move is waiting, and of its later twins of that name and file.
type Queue = List<Size>

// Saves all that it can, while every function that isn't saved inherits as it did.
pub fn select(files: Set<Text>, baseline: Baseline, review: Review) -> Selection {
  proved require review.tightened.functions.size == review.verdicts.size
  claim follows_files(result, files, baseline, review)

  // If all are saved, nobody trades.
  claim result.stand_ins.size == result.outcomes.size
  claim if every outcome in result.outcomes { outcome is :saved } {
    every i, stand_in in result.stand_ins { stand_in == i }
  }

  var outcomes = review.verdicts.map(verdict => outcome_by_files(files, baseline, verdict))
  spec by_files = outcomes
  queues = find_queues(outcomes, review)
  for _, queue in queues {
    invariant only_holds_back(by_files, outcomes, review)

    hold_back(edit outcomes, unequal_trades(queue, outcomes, review))
  }

  // Even an equal trade changes the order of the functions that inherit the kept entries, and their
  // order breaks ties in pairing. So if a twin would lose a tie, its whole queue is held back. That
  // changes the order again, so it takes another round to see whether anyone else loses. Each round
  // but the last holds back a twin that was saved, and none is let go again, so the rounds end.
  loop {
    invariant only_holds_back(by_files, outcomes, review)
    decreases outcomes.count(outcome => outcome is :saved)

    selection = Selection {
      outcomes,
      stand_ins: stand_ins(queues, outcomes),
      is_kept: kept_entries(files, baseline, review, outcomes),
    }

    trading = displaced(selection, baseline, review)
      .flat_map(twin => queues.get(twin) else [])
      .filter(i => outcomes[i] is :saved)
    if trading.is_empty() { return selection }
    hold_back(edit outcomes, trading)
  }
}

fn outcome_by_files(files: Set<Text>, baseline: Baseline, verdict: Verdict) -> Outcome {
  is_named = files.has(verdict.function.identity.file)
  match verdict.ancestor {
    some(at) if files.has(baseline.functions[at].file) != is_named => :waiting_move(at)
    _ if is_named => :saved
    else => :unrelated
  }
}

fn find_queues(outcomes: [Outcome], review: Review) -> Map<Identity, Queue> {
  proved require outcomes.size == review.verdicts.size
  claim every _, queue in result {
    every i in queue { is_queued(outcomes, review, i) }
  }

  claim result.is_empty() or any outcome in outcomes { outcome is :waiting_move(_) }

  var queues = Map<Identity, Queue>()
  for i, outcome in outcomes {
    invariant every seen, _ in queues { has_waiting_move(outcomes, review, i, seen) }

    twin = review.verdicts[i].function.identity
    if outcome is :waiting_move(_) or queues.has(twin) { queues.get_or_insert(twin, []).push(i) }
  }

  queues
}

// The twins that can't be saved, because one that waits ahead of them has another allowance or
// other grants than their entry would give it.
fn unequal_trades(queue: Queue, outcomes: [Outcome], review: Review) -> List<Size> {
  claim every i in result { queue.has(i) and outcomes[i] is :saved }

  var found = List<Size>()
  var common: Entry? = untightened(review.verdicts[queue[0]])  // what all that wait so far have
  for i in queue {
    if outcomes[i] is :saved {
      if common == review.tightened.functions[i] { continue }
      found.push(i)
    }

    if common != untightened(review.verdicts[i]) { common = none }
  }

  found
}

fn untightened(verdict: Verdict) -> Entry {
  Entry.of(verdict.function.identity, verdict.allowance, verdict.grants)
}

fn hold_back(edit outcomes: List<Outcome>, twins: [Size]) {
  claim outcomes.size == (old outcomes).size and every i, outcome in outcomes {
    outcome == if twins.has(i) { :waiting_twin } else { (old outcomes)[i] }
  }

  for i in twins { outcomes[i] = :waiting_twin }
}

// In each queue, the saved entries go to the twins at the front, and the kept ones to the rest. Any
// other function pairs with its own entry.
fn stand_ins(queues: Map<Identity, Queue>, outcomes: [Outcome]) -> List<Size> {
  claim result.size == outcomes.size
  claim if queues.is_empty() {
    every i, stand_in in result { stand_in == i }
  }

  var found: List<Size> = List.filled_by(outcomes.size, i => i)
  for _, queue in queues {
    for k, i in queue.sorted_by(i => outcomes[i] is not :saved) { found[i] = queue[k] }
  }

  found
}

// An entry stays if its file isn't named, or if a function that isn't saved inherits from it.
fn kept_entries(
  files: Set<Text>,
  baseline: Baseline,
  review: Review,
  outcomes: [Outcome],
) -> List<Bool> {
  proved require outcomes.size == review.verdicts.size
  claim result.size == baseline.functions.size and every at, entry in baseline.functions {
    result[at] == (not files.has(entry.file) or is_still_needed(review, outcomes, at))
  }

  var is_kept = baseline.functions.map(entry => not files.has(entry.file))
  for i, outcome in outcomes {
    if outcome is not :saved and review.verdicts[i].ancestor is some(at) { is_kept[at] = true }
  }

  is_kept
}

// The functions that aren't saved, and whose entries would go to others than their stand-ins.
fn displaced(selection: Selection, baseline: Baseline, review: Review) -> List<Identity> {
  if selection.stand_ins.is_sorted() { return [] }

  kept = List.filled_by(baseline.functions.size, at => at).filter(at => selection.is_kept[at])
  unsaved = List
    .filled_by(selection.outcomes.size, i => i)
    .filter(i => selection.outcomes[i] is not :saved)
    .sorted_by(i => selection.stand_ins[i])
  pairs = pairing.pair(
    kept.map(at => baseline.functions[at].identity()),
    unsaved.map(i => review.verdicts[i].function.identity),
  )

  var found = Set<Identity>()
  for k, i in unsaved {
    was = review.verdicts[i]
    if pairs.ancestors[k].map(at => kept[at]) != was.ancestor {
      _ = found.add(was.function.identity)
    }
  }

  found.keys()
}

spec fn follows_files(
  selection: Selection,
  files: Set<Text>,
  baseline: Baseline,
  review: Review,
) -> Bool {
  selection.outcomes.size == review.verdicts.size
    and selection.is_kept.size == baseline.functions.size
    and (every i in 0..review.verdicts.size {
      fits_files(files, baseline, review, selection.outcomes, i)
    })
    and every at, entry in baseline.functions {
      selection.is_kept[at]
        == (not files.has(entry.file) or is_still_needed(review, selection.outcomes, at))
    }
}

// This function's outcome is one that the named files allow.
spec fn fits_files(
  files: Set<Text>,
  baseline: Baseline,
  review: Review,
  outcomes: [Outcome],
  i: Int,
) -> Bool {
  verdict = review.verdicts[i]
  if is_half_named(files, baseline, verdict) {
    outcomes[i] is :waiting_move(at) and verdict.ancestor == at
  } else if files.has(verdict.function.identity.file) {
    outcomes[i] is :saved or waits_for_twin(outcomes, review, i)
  } else {
    outcomes[i] is :unrelated
  }
}

// The function has moved between a file that's named and one that isn't.
pub spec fn is_half_named(files: Set<Text>, baseline: Baseline, verdict: Verdict) -> Bool {
  verdict.ancestor is some(at)
    and baseline.functions.get(at) is some(was)
    and files.has(was.file) != files.has(verdict.function.identity.file)
}

pub spec fn waits_for_twin(outcomes: [Outcome], review: Review, at: Int) -> Bool {
  outcomes[at] is :waiting_twin
    and has_waiting_move(outcomes, review, at, review.verdicts[at].function.identity)
}

// The move of this function, or of an earlier twin, is waiting.
spec fn is_queued(outcomes: [Outcome], review: Review, at: Int) -> Bool {
  0 <= at < outcomes.size
    and has_waiting_move(outcomes, review, at + 1, review.verdicts[at].function.identity)
}

// All that has changed is that some twins in queues have gone from being saved to waiting.
spec fn only_holds_back(before: [Outcome], after: [Outcome], review: Review) -> Bool {
  after.size == before.size and every i, outcome in after {
    outcome == before[i]
      or (before[i] is :saved and outcome is :waiting_twin and is_queued(before, review, i))
  }
}

// One of the first `count` functions has this identity, and its move is waiting.
spec fn has_waiting_move(outcomes: [Outcome], review: Review, count: Int, twin: Identity) -> Bool {
  any i in 0..count {
    outcomes[i] is :waiting_move(_) and review.verdicts[i].function.identity == twin
  }
}

// A function that isn't saved inherits from this entry.
pub spec fn is_still_needed(review: Review, outcomes: [Outcome], at: Int) -> Bool {
  any i, outcome in outcomes { outcome is not :saved and review.verdicts[i].ancestor == at }
}
