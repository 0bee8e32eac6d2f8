// Decides which functions `update --only` saves, and which have to wait.
import ./baseline { Baseline, Entry }
import ./pairing { Identity }
import ./ratchet { Review, Verdict }

// What becomes of a function's tightened entry.
pub type Outcome =
  | saved
  | unrelated                     // neither its file nor its ancestor's is named
  | waiting_move(ancestor: Size)  // just one of them is
  | waiting_twin                  // an earlier twin is waiting, and would be altered by taking it

// The part of an update that's carried out.
pub data Selection {
  outcomes: List<Outcome>,  // for each function
  is_kept: List<Bool>,      // for each entry of the old baseline, whether it stays as it is
}

// The function has moved between a file that's named and one that isn't.
pub spec fn is_half_named(files: Set<Text>, baseline: Baseline, verdict: Verdict) -> Bool {
  verdict.ancestor is some(at)
    and baseline.functions.get(at) is some(was)
    and files.has(was.file) != files.has(verdict.function.identity.file)
}

pub spec fn waits_for_twin(outcomes: [Outcome], review: Review, at: Int) -> Bool {
  outcomes[at] is :waiting_twin
    and has_waiting_move(outcomes, review, at, review.verdicts[at].function.identity)
}

// One of the first `count` functions has this identity, and its move is waiting.
spec fn has_waiting_move(outcomes: [Outcome], review: Review, count: Int, twin: Identity) -> Bool {
  any i in 0..count {
    outcomes[i] is :waiting_move(_) and review.verdicts[i].function.identity == twin
  }
}

// Saves all that it can, while every function that isn't saved inherits as it did.
pub fn select(files: Set<Text>, baseline: Baseline, review: Review) -> Selection {
  proved require review.tightened.functions.size == review.verdicts.size
  claim follows_files(result, files, baseline, review)

  var held_back = Set<Identity>()
  loop {
    selection = propose(files, held_back, baseline, review)
    losers = displaced(selection, baseline, review)
    if held_back.has_all(losers) { return selection }
    held_back.add_all(losers)
  }
}

// Nothing can tell a move from one person's deletion and another's addition, so it's saved only if
// both of its files are named.
//
// Twins of one name in one file take their entries in order. So one that comes after waiting twins
// is saved only if its entry has just what each of them has, and it isn't `held_back`.
fn propose(
  files: Set<Text>,
  held_back: Set<Identity>,
  baseline: Baseline,
  review: Review,
) -> Selection {
  proved require review.tightened.functions.size == review.verdicts.size
  claim follows_files(result, files, baseline, review)

  // For twins that are waiting, the entry that would alter none of them, if there's one.
  var waiting = Map<Identity, Entry?>()
  var outcomes = List<Outcome>()
  var is_kept = baseline.functions.map(entry => not files.has(entry.file))
  for done, verdict in review.verdicts {
    invariant outcomes.size == done and is_kept.size == baseline.functions.size
    invariant every i in 0..done { is_due(files, baseline, review, outcomes, i) }
    invariant every twin, _ in waiting { has_waiting_move(outcomes, review, done, twin) }

    now = verdict.function.identity
    is_named = files.has(now.file)
    outcome: Outcome = match verdict.ancestor {
      some(at) if files.has(baseline.functions[at].file) != is_named => :waiting_move(at)
      _ if not is_named => :unrelated
      _ if waiting.get(now) is some(harmless) and harmless != review.tightened.functions[done] =>
        :waiting_twin
      else => :saved
    }

    if outcome is :waiting_move(_) | :waiting_twin {
      own = Entry.of(now, verdict.allowance, verdict.grants)
      edit harmless = waiting.get_or_insert(now, own)
      if harmless != own or held_back.has(now) { harmless = none }
    }

    if outcome is not :saved and verdict.ancestor is some(at) { is_kept[at] = true }
    outcomes.push(outcome)
  }

  Selection { outcomes, is_kept }
}

spec fn follows_files(
  selection: Selection,
  files: Set<Text>,
  baseline: Baseline,
  review: Review,
) -> Bool {
  selection.outcomes.size == review.verdicts.size
    and selection.is_kept.size == baseline.functions.size
    and (every i in 0..review.verdicts.size {
      is_due(files, baseline, review, selection.outcomes, i)
    })
    and every at, entry in baseline.functions {
      selection.is_kept[at]
        == (not files.has(entry.file) or is_still_needed(review, selection.outcomes, at))
    }
}

// This function's outcome is one that the named files allow.
spec fn is_due(
  files: Set<Text>,
  baseline: Baseline,
  review: Review,
  outcomes: [Outcome],
  i: Int,
) -> Bool {
  verdict = review.verdicts[i]
  if is_half_named(files, baseline, verdict) {
    outcomes[i] is :waiting_move(at) and verdict.ancestor == at
  } else if files.has(verdict.function.identity.file) {
    outcomes[i] is :saved or waits_for_twin(outcomes, review, i)
  } else {
    outcomes[i] is :unrelated
  }
}

// A function that isn't saved inherits from this entry.
pub spec fn is_still_needed(review: Review, outcomes: [Outcome], at: Int) -> Bool {
  any i, outcome in outcomes { outcome is not :saved and review.verdicts[i].ancestor == at }
}

// For each function, the one that will pair with its entry. That's itself, except that saved
// entries go to the first of their twins, and those that are waiting move down.
pub fn stand_ins(outcomes: [Outcome], review: Review) -> List<Size> {
  claim result.size == outcomes.size
  claim if every outcome in outcomes { outcome is :saved } {
    every i, place in result { place == i }
  }

  var places: List<Size> = List.filled_by(outcomes.size, i => i)
  var waiting = Map<Identity, List<Size>>()
  for i, outcome in outcomes {
    invariant if every one in outcomes { one is :saved } {
      waiting.is_empty() and every k, place in places { place == k }
    }

    now = review.verdicts[i].function.identity
    match outcome {
      :unrelated => {}
      :waiting_move(_) | :waiting_twin => waiting.get_or_insert(now, []).push(i)
      :saved => if waiting.get(now) is some(twins) {
        for twin in reverse twins { places.swap(i, twin) }
      }
    }
  }

  places
}

// The functions that would inherit from other entries than they do, because a twin that has moved
// down now loses a tie.
fn displaced(selection: Selection, baseline: Baseline, review: Review) -> Set<Identity> {
  var found = Set<Identity>()
  places = stand_ins(selection.outcomes, review)
  if places.is_sorted() { return found }

  kept = List.filled_by(baseline.functions.size, at => at).filter(at => selection.is_kept[at])
  unsaved = List
    .filled_by(places.size, i => i)
    .filter(i => selection.outcomes[i] is not :saved)
    .sorted_by(i => places[i])
  pairs = pairing.pair(
    kept.map(at => baseline.functions[at].identity()),
    unsaved.map(i => review.verdicts[i].function.identity),
  )

  for k, i in unsaved {
    was = review.verdicts[i]
    if pairs.ancestors[k].map(at => kept[at]) != was.ancestor {
      _ = found.add(was.function.identity)
    }
  }

  found
}
