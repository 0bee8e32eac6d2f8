// Saves the part of an update that has to do with some files, and leaves the rest for later.
import ./baseline { Baseline, Entry }
import ./grants
import ./pairing { Identity }
import ./ratchet { Due, Review, Verdict }

// What becomes of a function's tightened entry.
pub type Outcome =
  | saved
  | unrelated                     // neither its file nor its ancestor's is named
  | waiting_move(ancestor: Size)  // just one of them is
  | waiting_twin                  // an earlier twin is waiting, and would be altered by taking it

// The part of an update that's carried out.
pub data Selection {
  outcomes: List<Outcome>,  // for each function
  is_kept: List<Bool>,      // for each entry of the old baseline, whether it stays as it is
}

pub data Updated { selection: Selection, next: Baseline }

pub fn whole(baseline: Baseline, review: Review) -> Updated {
  selection = Selection {
    outcomes: List.filled(review.verdicts.size, Outcome.saved),
    is_kept: List.filled(baseline.functions.size, false),
  }

  Updated { selection, next: review.tightened }
}

pub fn only(files: Set<Text>, baseline: Baseline, review: Review) -> Updated {
  require review.tightened.policy == baseline.policy
  require review.tightened.functions.size == review.verdicts.size
  require every i, entry in review.tightened.functions {
    entry.file == review.verdicts[i].function.identity.file
  }

  claim result.next.policy == baseline.policy

  // **Other files are left alone,** whatever pairing takes for a move.
  claim every entry in result.next.functions {
    files.has(entry.file) or baseline.functions.has(entry)
  }

  claim every entry in baseline.functions {
    files.has(entry.file) or result.next.functions.has(entry)
  }

  // **Nobody else's work.** An entry is either an old one, or what a plain update would save for a
  // function that's in a named file, and is new or came from one.
  claim every entry in result.next.functions {
    baseline.functions.has(entry) or any i, verdict in review.verdicts {
      entry == review.tightened.functions[i]
        and files.has(verdict.function.identity.file)
        and not is_half_named(files, baseline, verdict)
    }
  }

  // **A move waits** just if one of its files is named and the other isn't. Its old entry stays.
  claim result.selection.outcomes.size == review.verdicts.size
  claim every i, verdict in review.verdicts {
    (result.selection.outcomes[i] is :waiting_move(_)) == is_half_named(files, baseline, verdict)
  }

  claim every at, entry in baseline.functions {
    if is_still_needed(review, result.selection.outcomes, at) { result.next.functions.has(entry) }
  }

  // Any other function in a named file is saved as a plain update would save it, or waits for a
  // twin.
  claim every i, verdict in review.verdicts {
    if files.has(verdict.function.identity.file) and not is_half_named(files, baseline, verdict) {
      result.next.functions.has(review.tightened.functions[i])
        or waits_for_twin(result.selection.outcomes, review, i)
    }
  }

  // **Naming every file** is a plain update.
  claim if names_every_file(files, baseline, review) { result == whole(baseline, review) }

  // **Each keeps its own.** A function that's saved is now allowed what a plain update would allow
  // it, and any other what it was. Each holds what's left of its own grants.
  claim if ratchet.review(
    result.next,
    review.verdicts.map(verdict => verdict.function),
  ) returns after {
    every i, was in review.verdicts {
      now = after.verdicts[i]
      is_saved = result.selection.outcomes[i] is :saved
      now.allowance
          == (if is_saved { review.tightened.functions[i].allowance } else { was.allowance })
        and now.grants == grants.left_at(was.grants, now.allowance)
    }
  }

  selection = select(files, baseline, review)
  next = Baseline { policy: baseline.policy, functions: merge(selection, baseline, review) }
  functions = review.verdicts.map(verdict => verdict.function)
  dues = List.filled_by(functions.size, i => due(selection, review, i))
  if not ratchet.gives_each_its_due(next, functions, dues) {
    panic("an update leaves every function paired with its own allowance")
  }

  Updated { selection, next }
}

fn due(selection: Selection, review: Review, at: Size) -> Due {
  was = review.verdicts[at]
  is_saved = selection.outcomes[at] is :saved
  allowance = if is_saved { review.tightened.functions[at].allowance } else { was.allowance }
  Due { allowance, grants: grants.left_at(was.grants, allowance) }
}

// The function has moved between a file that's named and one that isn't.
spec fn is_half_named(files: Set<Text>, baseline: Baseline, verdict: Verdict) -> Bool {
  verdict.ancestor is some(at)
    and baseline.functions.get(at) is some(was)
    and files.has(was.file) != files.has(verdict.function.identity.file)
}

spec fn waits_for_twin(outcomes: [Outcome], review: Review, at: Int) -> Bool {
  outcomes[at] is :waiting_twin
    and has_waiting_move(outcomes, review, at, review.verdicts[at].function.identity)
}

// One of the first `count` functions has this identity, and its move is waiting.
spec fn has_waiting_move(outcomes: [Outcome], review: Review, count: Int, twin: Identity) -> Bool {
  any i in 0..count {
    outcomes[i] is :waiting_move(_) and review.verdicts[i].function.identity == twin
  }
}

spec fn names_every_file(files: Set<Text>, baseline: Baseline, review: Review) -> Bool {
  (every entry in baseline.functions { files.has(entry.file) })
    and every verdict in review.verdicts { files.has(verdict.function.identity.file) }
}

// Saves all that it can, while every function that isn't saved inherits as it did.
fn select(files: Set<Text>, baseline: Baseline, review: Review) -> Selection {
  proved require review.tightened.functions.size == review.verdicts.size
  claim follows_files(result, files, baseline, review)

  var held_back = Set<Identity>()
  loop {
    selection = propose(files, held_back, baseline, review)
    losers = displaced(selection, baseline, review)
    if held_back.has_all(losers) { return selection }
    held_back.add_all(losers)
  }
}

// Nothing can tell a move from one person's deletion and another's addition, so it's saved only if
// both of its files are named.
//
// Twins of one name in one file take their entries in order. So one that comes after waiting twins
// is saved only if its entry has just what each of them has, and it isn't `held_back`.
fn propose(
  files: Set<Text>,
  held_back: Set<Identity>,
  baseline: Baseline,
  review: Review,
) -> Selection {
  proved require review.tightened.functions.size == review.verdicts.size
  claim follows_files(result, files, baseline, review)

  // For twins that are waiting, the entry that would alter none of them, if there's one.
  var waiting = Map<Identity, Entry?>()
  var outcomes = List<Outcome>()
  var is_kept = baseline.functions.map(entry => not files.has(entry.file))
  for done, verdict in review.verdicts {
    invariant outcomes.size == done and is_kept.size == baseline.functions.size
    invariant every i in 0..done { is_due(files, baseline, review, outcomes, i) }
    invariant every twin, _ in waiting { has_waiting_move(outcomes, review, done, twin) }

    now = verdict.function.identity
    is_named = files.has(now.file)
    outcome: Outcome = match verdict.ancestor {
      some(at) if files.has(baseline.functions[at].file) != is_named => :waiting_move(at)
      _ if not is_named => :unrelated
      _ if waiting.get(now) is some(harmless) and harmless != review.tightened.functions[done] =>
        :waiting_twin
      else => :saved
    }

    if outcome is :waiting_move(_) | :waiting_twin {
      own = Entry.of(now, verdict.allowance, verdict.grants)
      edit harmless = waiting.get_or_insert(now, own)
      if harmless != own or held_back.has(now) { harmless = none }
    }

    if outcome is not :saved and verdict.ancestor is some(at) { is_kept[at] = true }
    outcomes.push(outcome)
  }

  Selection { outcomes, is_kept }
}

spec fn follows_files(
  selection: Selection,
  files: Set<Text>,
  baseline: Baseline,
  review: Review,
) -> Bool {
  selection.outcomes.size == review.verdicts.size
    and selection.is_kept.size == baseline.functions.size
    and (every i in 0..review.verdicts.size {
      is_due(files, baseline, review, selection.outcomes, i)
    })
    and every at, entry in baseline.functions {
      selection.is_kept[at]
        == (not files.has(entry.file) or is_still_needed(review, selection.outcomes, at))
    }
}

// This function's outcome is one that the named files allow.
spec fn is_due(
  files: Set<Text>,
  baseline: Baseline,
  review: Review,
  outcomes: [Outcome],
  i: Int,
) -> Bool {
  verdict = review.verdicts[i]
  if is_half_named(files, baseline, verdict) {
    outcomes[i] is :waiting_move(at) and verdict.ancestor == at
  } else if files.has(verdict.function.identity.file) {
    outcomes[i] is :saved or waits_for_twin(outcomes, review, i)
  } else {
    outcomes[i] is :unrelated
  }
}

// A function that isn't saved inherits from this entry.
spec fn is_still_needed(review: Review, outcomes: [Outcome], at: Int) -> Bool {
  any i, outcome in outcomes { outcome is not :saved and review.verdicts[i].ancestor == at }
}

// For each function, the one that will pair with its entry. That's itself, except that saved
// entries go to the first of their twins, and those that are waiting move down.
fn stand_ins(outcomes: [Outcome], review: Review) -> List<Size> {
  claim result.size == outcomes.size
  claim if every outcome in outcomes { outcome is :saved } {
    every i, place in result { place == i }
  }

  var places: List<Size> = List.filled_by(outcomes.size, i => i)
  var waiting = Map<Identity, List<Size>>()
  for i, outcome in outcomes {
    invariant if every one in outcomes { one is :saved } {
      waiting.is_empty() and every k, place in places { place == k }
    }

    now = review.verdicts[i].function.identity
    match outcome {
      :unrelated => {}
      :waiting_move(_) | :waiting_twin => waiting.get_or_insert(now, []).push(i)
      :saved => if waiting.get(now) is some(twins) {
        for twin in reverse twins { places.swap(i, twin) }
      }
    }
  }

  places
}

// The functions that would inherit from other entries than they do, because a twin that has moved
// down now loses a tie.
fn displaced(selection: Selection, baseline: Baseline, review: Review) -> Set<Identity> {
  var found = Set<Identity>()
  places = stand_ins(selection.outcomes, review)
  if places.is_sorted() { return found }

  kept = List.filled_by(baseline.functions.size, at => at).filter(at => selection.is_kept[at])
  unsaved = List
    .filled_by(places.size, i => i)
    .filter(i => selection.outcomes[i] is not :saved)
    .sorted_by(i => places[i])
  pairs = pairing.pair(
    kept.map(at => baseline.functions[at].identity()),
    unsaved.map(i => review.verdicts[i].function.identity),
  )

  for k, i in unsaved {
    was = review.verdicts[i]
    if pairs.ancestors[k].map(at => kept[at]) != was.ancestor {
      _ = found.add(was.function.identity)
    }
  }

  found
}

// Puts the saved entries into the gaps between the kept ones, where gap n has n of those before it.
// A function that's still in its file has its ancestor's gap. Any other follows the function before
// it in its file, or else goes where that file belongs. Twins of one name stay in their order, and
// within a gap, entries are in the order of the functions that will pair with them.
fn merge(selection: Selection, baseline: Baseline, review: Review) -> List<Entry> {
  proved require selection.outcomes.size == review.verdicts.size == review.tightened.functions.size
  proved require selection.is_kept.size == baseline.functions.size
  claim every entry in result {
    (any at, was in baseline.functions { selection.is_kept[at] and entry == was })
      or any i, now in review.tightened.functions {
        selection.outcomes[i] is :saved and entry == now
      }
  }

  claim every at, was in baseline.functions {
    if selection.is_kept[at] { result.has(was) }
  }

  claim every i, now in review.tightened.functions {
    if selection.outcomes[i] is :saved { result.has(now) }
  }

  spec is_saved = selection.outcomes.map(outcome => outcome is :saved)
  spec is_whole = not selection.is_kept.has(true) and not is_saved.has(false)
  claim if is_whole { result == review.tightened.functions }

  places = stand_ins(selection.outcomes, review)
  var kept = List<Placed>(), old_gaps = List<Int>()
  for at, entry in baseline.functions {
    invariant if is_whole { kept.is_empty() }
    invariant old_gaps.size == at and every gap in old_gaps { 0 <= gap <= kept.size }
    invariant holds_chosen(kept, baseline.functions, selection.is_kept, at)

    if selection.is_kept[at] {
      kept.push(Placed { entry, gap: kept.size, rank: places.size })
    }

    old_gaps.push(kept.size)
  }

  var saved = List<Placed>()
  var file_gaps = Map<Text, Int>(), twin_gaps = Map<Identity, Int>()
  for i, verdict in review.verdicts {
    invariant every _, gap in file_gaps { 0 <= gap <= kept.size }
    invariant every _, gap in twin_gaps { 0 <= gap <= kept.size }
    invariant holds_chosen(saved, review.tightened.functions, is_saved, i)
    invariant if is_whole {
      saved.size == i and every k, one in saved {
        one.gap == 0 and one.rank == k and one.entry == review.tightened.functions[k]
      }
    }

    now = verdict.function.identity
    edit gap = file_gaps.get_or_insert_by(
      now.file,
      () => kept.partition_point(one => one.entry.file < now.file),
    )
    if verdict.ancestor is some(at) and baseline.functions[at].file == now.file {
      gap = old_gaps[at]
    }

    gap = max(gap, twin_gaps.get(now) else gap)
    twin_gaps[now] = gap
    if selection.outcomes[i] is :saved {
      saved.push(Placed { entry: review.tightened.functions[i], gap, rank: places[i] })
    }
  }

  (saved + kept).sorted_by(one => (one.gap, one.rank)).map(one => one.entry)
}

// `rank` orders the entries of one gap, and a kept entry comes last in the gap before it.
data Placed { entry: Entry, gap: Int, rank: Size }

// `placed` has the chosen ones of the first `count` entries, and no others.
spec fn holds_chosen(placed: [Placed], entries: [Entry], is_chosen: [Bool], count: Int) -> Bool {
  (every one in placed {
    any k in 0..count { is_chosen[k] and one.entry == entries[k] }
  })
    and every k in 0..count {
      if is_chosen[k] {
        any one in placed { one.entry == entries[k] }
      }
    }
}
