// Saves the part of an update that has to do with some files, and leaves the rest for later.
import printf
import ./baseline { Baseline, Entry }
import ./grants
import ./pairing { Identity }
import ./ratchet { Review }

pub data UnknownFiles { names: List<Text> }

// The files that these names stand for, among those that are read or have entries.
pub fn named_files(names: [Text], sources: [Text], baseline: Baseline) -> Set<Text> {
  known = Set.of(sources + baseline.functions.map(entry => entry.file)).keys()
  valid = Set.of(known.flat_map(file => spellings(file)))
  wrong = names.filter(name => not valid.has(name))
  if not wrong.is_empty() { fail UnknownFiles { names: Set.of(wrong).keys() } }

  given = Set.of(names)
  Set.of(known.filter(file => spellings(file).any(name => given.has(name))))
}

// A file's name as it is, and as it's printed.
fn spellings(file: Str) -> List<Text> { [file, printf.replace_control_chars(file)] }

// The part of an update that's carried out.
pub data Selection {
  is_saved: List<Bool>,  // for each function, whether its tightened entry is saved
  is_kept: List<Bool>,   // for each entry of the old baseline, whether it stays as it is
}

pub data Updated { selection: Selection, next: Baseline }

pub fn whole(baseline: Baseline, review: Review) -> Updated {
  selection = Selection {
    is_saved: List.filled(review.verdicts.size, true),
    is_kept: List.filled(baseline.functions.size, false),
  }

  Updated { selection, next: review.tightened }
}

pub fn only(files: Set<Text>, baseline: Baseline, review: Review) -> Updated {
  selection = select(files, baseline, review)
  next = Baseline { policy: baseline.policy, functions: merge(selection, baseline, review) }

  // A changed entry could change who pairs with whom, and ties in pairing aren't proved.
  for i, now in ratchet.review(next, review.verdicts.map(verdict => verdict.function)).verdicts {
    was = review.verdicts[i]
    wanted = if selection.is_saved[i] {
      review.tightened.functions[i].allowance
    } else {
      was.allowance
    }

    if now.allowance != wanted or now.grants != grants.left_at(was.grants, wanted) {
      panic("an update leaves every function paired with its own allowance")
    }
  }

  Updated { selection, next }
}

// A move is saved whole if either of its files is named. To drop the old entry alone would lose the
// allowance, and to add the new one alone would leave the old one for a second heir.
//
// Twins of one name in one file take their entries in order. So none is saved after a twin whose
// entry stays out of date, which would take its allowance.
fn select(files: Set<Text>, baseline: Baseline, review: Review) -> Selection {
  var is_saved = List<Bool>(), out_of_date = Set<Identity>()
  var is_kept = baseline.functions.map(entry => not files.has(entry.file))
  for verdict in review.verdicts {
    now = verdict.function.identity
    var saves = files.has(now.file)
    if verdict.ancestor is some(at) {
      was = baseline.functions[at].identity()
      if files.has(was.file) and not out_of_date.has(now) { saves = true }
      if not saves and was != now { _ = out_of_date.add(now) }
      is_kept[at] = not saves
    }

    is_saved.push(saves)
  }

  Selection { is_saved, is_kept }
}

// Puts the saved entries into the gaps between the kept ones, where gap n has n of those before it.
// A function that's still in its file has its ancestor's gap. Any other follows the function before
// it in its file, or else goes where that file belongs. Twins of one name stay in their order.
fn merge(selection: Selection, baseline: Baseline, review: Review) -> List<Entry> {
  var kept = List<(Int, Entry)>(), old_gaps = List<Int>()
  for at, entry in baseline.functions {
    if selection.is_kept[at] { kept.push((kept.size, entry)) }
    old_gaps.push(kept.size)
  }

  var saved = List<(Int, Entry)>()
  var file_gaps = Map<Text, Int>(), twin_gaps = Map<Identity, Int>()
  for i, verdict in review.verdicts {
    now = verdict.function.identity
    edit gap = file_gaps.get_or_insert_by(
      now.file,
      () => kept.partition_point(((_, entry)) => entry.file < now.file),
    )
    if verdict.ancestor is some(at) and baseline.functions[at].file == now.file {
      gap = old_gaps[at]
    }

    gap = max(gap, twin_gaps.get(now) else gap)
    twin_gaps[now] = gap
    if selection.is_saved[i] { saved.push((gap, review.tightened.functions[i])) }
  }

  (saved + kept).sorted_by(((gap, _)) => gap).map(((_, entry)) => entry)
}
