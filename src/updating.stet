// Saves the part of an update that has to do with some files, and leaves the rest for later.
import printf
import ./baseline { Baseline, Entry }
import ./grants
import ./pairing { Identity }
import ./ratchet { Review, Verdict }

pub data UnknownFiles { names: List<Text> }

// The files that these names stand for, among those that are read or have entries.
pub fn named_files(names: [Text], sources: [Text], baseline: Baseline) -> Set<Text> {
  claim if succeeds {
    every file in result {
      names.has(file) or names.has(printf.replace_control_chars(file))
    }
  }

  known = Set.of(sources + baseline.functions.map(entry => entry.file)).keys()
  valid = Set.of(known.flat_map(file => spellings(file)))
  wrong = names.filter(name => not valid.has(name))
  if not wrong.is_empty() { fail UnknownFiles { names: Set.of(wrong).keys() } }

  given = Set.of(names)
  Set.of(known.filter(file => spellings(file).any(name => given.has(name))))
}

// A file's name as it is, and as it's printed.
fn spellings(file: Str) -> List<Text> { [file, printf.replace_control_chars(file)] }

// The part of an update that's carried out.
pub data Selection {
  is_saved: List<Bool>,  // for each function, whether its tightened entry is saved
  is_kept: List<Bool>,   // for each entry of the old baseline, whether it stays as it is
}

pub data Updated { selection: Selection, next: Baseline }

pub fn whole(baseline: Baseline, review: Review) -> Updated {
  selection = Selection {
    is_saved: List.filled(review.verdicts.size, true),
    is_kept: List.filled(baseline.functions.size, false),
  }

  Updated { selection, next: review.tightened }
}

pub fn only(files: Set<Text>, baseline: Baseline, review: Review) -> Updated {
  require review.tightened.policy == baseline.policy
  require review.tightened.functions.size == review.verdicts.size
  require every i, entry in review.tightened.functions {
    entry.file == review.verdicts[i].function.identity.file
  }

  claim result.next.policy == baseline.policy

  // **Other files are left alone,** whatever pairing takes for a move.
  claim every entry in result.next.functions {
    files.has(entry.file) or baseline.functions.has(entry)
  }

  claim every entry in baseline.functions {
    files.has(entry.file) or result.next.functions.has(entry)
  }

  // **Nobody else's work.** An entry is either an old one, or what a plain update would save for a
  // function that's in a named file or came from one.
  claim every entry in result.next.functions {
    baseline.functions.has(entry) or any i, verdict in review.verdicts {
      entry == review.tightened.functions[i] and is_related(files, baseline, verdict)
    }
  }

  // Another file's entry stays, unless its function has moved to a named file.
  claim every at, entry in baseline.functions {
    files.has(entry.file) or result.next.functions.has(entry) or any verdict in review.verdicts {
      verdict.ancestor == at and files.has(verdict.function.identity.file)
    }
  }

  // Each function in a named file is saved as a plain update would save it.
  claim every i, verdict in review.verdicts {
    if files.has(verdict.function.identity.file) {
      result.next.functions.has(review.tightened.functions[i])
    }
  }

  // **Naming every file** is a plain update.
  claim if names_every_file(files, baseline, review) { result == whole(baseline, review) }

  // **Each keeps its own.** A function is now allowed what it was, or what a plain update would
  // allow it, and holds what's left of its own grants.
  claim if ratchet.review(
    result.next,
    review.verdicts.map(verdict => verdict.function),
  ) returns after {
    every i, was in review.verdicts {
      now = after.verdicts[i]
      (now.allowance == was.allowance or now.allowance == review.tightened.functions[i].allowance)
        and now.grants == grants.left_at(was.grants, now.allowance)
    }
  }

  selection = select(files, baseline, review)
  next = Baseline { policy: baseline.policy, functions: merge(selection, baseline, review) }

  // A changed entry could change who pairs with whom, and ties in pairing aren't proved.
  for i, now in ratchet.review(next, review.verdicts.map(verdict => verdict.function)).verdicts {
    was = review.verdicts[i]
    wanted = if selection.is_saved[i] {
      review.tightened.functions[i].allowance
    } else {
      was.allowance
    }

    if now.allowance != wanted or now.grants != grants.left_at(was.grants, wanted) {
      panic("an update leaves every function paired with its own allowance")
    }
  }

  Updated { selection, next }
}

spec fn is_related(files: Set<Text>, baseline: Baseline, verdict: Verdict) -> Bool {
  files.has(verdict.function.identity.file)
    or (verdict.ancestor is some(at)
      and baseline.functions.get(at) is some(was)
      and files.has(was.file))
}

spec fn names_every_file(files: Set<Text>, baseline: Baseline, review: Review) -> Bool {
  (every entry in baseline.functions { files.has(entry.file) })
    and every verdict in review.verdicts { files.has(verdict.function.identity.file) }
}

// A move is saved whole if either of its files is named. To drop the old entry alone would lose the
// allowance, and to add the new one alone would leave the old one for a second heir.
//
// Twins of one name in one file take their entries in order. So none is saved after a twin whose
// entry stays out of date, which would take its allowance.
fn select(files: Set<Text>, baseline: Baseline, review: Review) -> Selection {
  claim result.is_saved.size == review.verdicts.size
    and result.is_kept.size == baseline.functions.size
  claim every i, verdict in review.verdicts {
    if result.is_saved[i] {
      is_related(files, baseline, verdict)
    } else {
      not files.has(verdict.function.identity.file)
    }
  }

  // An entry is kept just if its file isn't named, unless its heir decides otherwise.
  claim every at, entry in baseline.functions {
    result.is_kept[at] != files.has(entry.file) or any i, verdict in review.verdicts {
      verdict.ancestor == at and result.is_kept[at] != result.is_saved[i]
    }
  }

  var is_saved = List<Bool>(), out_of_date = Set<Identity>()
  var is_kept = baseline.functions.map(entry => not files.has(entry.file))
  for done, verdict in review.verdicts {
    invariant is_saved.size == done and is_kept.size == baseline.functions.size
    invariant every at, entry in baseline.functions {
      is_kept[at] != files.has(entry.file) or any i in 0..done {
        review.verdicts[i].ancestor == at and is_kept[at] != is_saved[i]
      }
    }

    now = verdict.function.identity
    var saves = files.has(now.file)
    if verdict.ancestor is some(at) {
      was = baseline.functions[at].identity()
      if files.has(was.file) and not out_of_date.has(now) { saves = true }
      if not saves and was != now { _ = out_of_date.add(now) }
      is_kept[at] = not saves
    }

    is_saved.push(saves)
  }

  Selection { is_saved, is_kept }
}

// Puts the saved entries into the gaps between the kept ones, where gap n has n of those before it.
// A function that's still in its file has its ancestor's gap. Any other follows the function before
// it in its file, or else goes where that file belongs. Twins of one name stay in their order.
fn merge(selection: Selection, baseline: Baseline, review: Review) -> List<Entry> {
  proved require selection.is_saved.size == review.verdicts.size == review.tightened.functions.size
  proved require selection.is_kept.size == baseline.functions.size
  claim every entry in result {
    (any at, was in baseline.functions { selection.is_kept[at] and entry == was })
      or any i, now in review.tightened.functions { selection.is_saved[i] and entry == now }
  }

  claim every at, was in baseline.functions {
    if selection.is_kept[at] { result.has(was) }
  }

  claim every i, now in review.tightened.functions {
    if selection.is_saved[i] { result.has(now) }
  }

  spec is_whole = not selection.is_kept.has(true) and not selection.is_saved.has(false)
  claim if is_whole { result == review.tightened.functions }

  var kept = List<(Int, Entry)>(), old_gaps = List<Int>()
  for at, entry in baseline.functions {
    invariant if is_whole { kept.is_empty() }
    invariant old_gaps.size == at and every gap in old_gaps { 0 <= gap <= kept.size }
    invariant holds_chosen(kept, baseline.functions, selection.is_kept, at)

    if selection.is_kept[at] { kept.push((kept.size, entry)) }
    old_gaps.push(kept.size)
  }

  var saved = List<(Int, Entry)>()
  var file_gaps = Map<Text, Int>(), twin_gaps = Map<Identity, Int>()
  for i, verdict in review.verdicts {
    invariant every _, gap in file_gaps { 0 <= gap <= kept.size }
    invariant every _, gap in twin_gaps { 0 <= gap <= kept.size }
    invariant holds_chosen(saved, review.tightened.functions, selection.is_saved, i)
    invariant if is_whole {
      saved.size == i
        and every k, one in saved { one.0 == 0 and one.1 == review.tightened.functions[k] }
    }

    now = verdict.function.identity
    edit gap = file_gaps.get_or_insert_by(
      now.file,
      () => kept.partition_point(((_, entry)) => entry.file < now.file),
    )
    if verdict.ancestor is some(at) and baseline.functions[at].file == now.file {
      gap = old_gaps[at]
    }

    gap = max(gap, twin_gaps.get(now) else gap)
    twin_gaps[now] = gap
    if selection.is_saved[i] { saved.push((gap, review.tightened.functions[i])) }
  }

  (saved + kept).sorted_by(((gap, _)) => gap).map(((_, entry)) => entry)
}

// `placed` has the chosen ones of the first `count` entries, and no others.
spec fn holds_chosen(
  placed: [(Int, Entry)],
  entries: [Entry],
  is_chosen: [Bool],
  count: Int,
) -> Bool {
  (every one in placed {
    any k in 0..count { is_chosen[k] and one.1 == entries[k] }
  })
    and every k in 0..count {
      if is_chosen[k] {
        any one in placed { one.1 == entries[k] }
      }
    }
}
