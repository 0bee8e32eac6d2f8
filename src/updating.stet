// Saves the part of an update that has to do with some files, and leaves the rest for later.
import ./baseline { Baseline, Entry }
import ./grants
import ./placing
import ./ratchet { Due, Review }
import ./selecting { Outcome, Selection, is_half_named, is_still_needed, waits_for_twin }

pub data Updated {
  selection: Selection,
  dropped: List<Entry>,  // the old entries whose functions are gone
  next: Baseline,
}

pub fn whole(baseline: Baseline, review: Review) -> Updated {
  selection = Selection {
    outcomes: List.filled(review.verdicts.size, Outcome.saved),
    stand_ins: List.filled_by(review.verdicts.size, i => i),
    is_kept: List.filled(baseline.functions.size, false),
  }

  dropped = ratchet.unused_entries(baseline, review.verdicts)
  Updated { selection, dropped, next: review.tightened }
}

pub fn only(files: Set<Text>, baseline: Baseline, review: Review) -> Updated {
  require review.tightened.policy == baseline.policy
  require review.tightened.functions.size == review.verdicts.size
  require every i, entry in review.tightened.functions {
    entry.file == review.verdicts[i].function.identity.file
  }

  claim result.next.policy == baseline.policy

  // **Other files are left alone,** whatever pairing takes for a move.
  claim every entry in result.next.functions {
    files.has(entry.file) or baseline.functions.has(entry)
  }

  claim every entry in baseline.functions {
    files.has(entry.file) or result.next.functions.has(entry)
  }

  // **Nobody else's work.** An entry is either an old one, or what a plain update would save for a
  // function that's in a named file, and is new or came from one.
  claim every entry in result.next.functions {
    baseline.functions.has(entry) or any i, verdict in review.verdicts {
      entry == review.tightened.functions[i]
        and files.has(verdict.function.identity.file)
        and not is_half_named(files, baseline, verdict)
    }
  }

  // **A move waits** just if one of its files is named and the other isn't. Its old entry stays.
  claim result.selection.outcomes.size == review.verdicts.size
  claim every i, verdict in review.verdicts {
    (result.selection.outcomes[i] is :waiting_move(_)) == is_half_named(files, baseline, verdict)
  }

  claim every at, entry in baseline.functions {
    if is_still_needed(review, result.selection.outcomes, at) { result.next.functions.has(entry) }
  }

  // Any other function in a named file is saved as a plain update would save it, or waits for a
  // twin.
  claim every i, verdict in review.verdicts {
    if files.has(verdict.function.identity.file) and not is_half_named(files, baseline, verdict) {
      result.next.functions.has(review.tightened.functions[i])
        or waits_for_twin(result.selection.outcomes, review, i)
    }
  }

  // **Naming every file** is a plain update.
  claim if names_every_file(files, baseline, review) { result == whole(baseline, review) }

  // **Each keeps its own.** A function that's saved is now allowed what a plain update would allow
  // it, and any other what it was. Each holds what's left of its own grants.
  claim if ratchet.review(
    result.next,
    review.verdicts.map(verdict => verdict.function),
  ) returns after {
    every i, was in review.verdicts {
      now = after.verdicts[i]
      is_saved = result.selection.outcomes[i] is :saved
      now.allowance
          == (if is_saved { review.tightened.functions[i].allowance } else { was.allowance })
        and now.grants == grants.left_at(was.grants, now.allowance)
    }
  }

  selection = selecting.select(files, baseline, review)
  next = Baseline { policy: baseline.policy, functions: placing.merge(selection, baseline, review) }
  functions = review.verdicts.map(verdict => verdict.function)
  dues = List.filled_by(functions.size, i => due(selection, review, i))
  if not ratchet.gives_each_its_due(next, functions, dues) {
    panic("an update leaves every function paired with its own allowance")
  }

  unused = ratchet.unused_entries(baseline, review.verdicts)
  Updated { selection, dropped: unused.filter(entry => files.has(entry.file)), next }
}

fn due(selection: Selection, review: Review, at: Size) -> Due {
  was = review.verdicts[at]
  is_saved = selection.outcomes[at] is :saved
  allowance = if is_saved { review.tightened.functions[at].allowance } else { was.allowance }
  Due { allowance, grants: grants.left_at(was.grants, allowance) }
}

spec fn names_every_file(files: Set<Text>, baseline: Baseline, review: Review) -> Bool {
  (every entry in baseline.functions { files.has(entry.file) })
    and every verdict in review.verdicts { files.has(verdict.function.identity.file) }
}
