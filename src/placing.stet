// Decides where the entries that `update --only` saves go among those that it keeps.
import ./baseline { Baseline, Entry }
import ./pairing { Identity }
import ./ratchet { Review }
import ./selecting { Selection }

// Puts the saved entries into the gaps between the kept ones, where gap n has n of those before it.
// A function that's still in its file has its ancestor's gap. Any other follows the function before
// it in its file, or else goes where that file belongs. Twins of one name stay in their order, and
// within a gap, entries are in the order of the functions that will pair with them.
pub fn merge(selection: Selection, baseline: Baseline, review: Review) -> List<Entry> {
  proved require selection.outcomes.size == review.verdicts.size == review.tightened.functions.size
  proved require selection.stand_ins.size == review.verdicts.size
  proved require selection.is_kept.size == baseline.functions.size
  claim every entry in result {
    (any at, was in baseline.functions { selection.is_kept[at] and entry == was })
      or any i, now in review.tightened.functions {
        selection.outcomes[i] is :saved and entry == now
      }
  }

  claim every at, was in baseline.functions {
    if selection.is_kept[at] { result.has(was) }
  }

  claim every i, now in review.tightened.functions {
    if selection.outcomes[i] is :saved { result.has(now) }
  }

  spec is_saved = selection.outcomes.map(outcome => outcome is :saved)
  spec is_whole = not selection.is_kept.has(true)
    and not is_saved.has(false)
    and every i, stand_in in selection.stand_ins { stand_in == i }
  claim if is_whole { result == review.tightened.functions }

  var kept = List<Placed>(), old_gaps = List<Int>()
  for at, entry in baseline.functions {
    invariant if is_whole { kept.is_empty() }
    invariant old_gaps.size == at and every gap in old_gaps { 0 <= gap <= kept.size }
    invariant holds_chosen(kept, baseline.functions, selection.is_kept, at)

    if selection.is_kept[at] {
      kept.push(Placed { entry, gap: kept.size, rank: review.verdicts.size })
    }

    old_gaps.push(kept.size)
  }

  var saved = List<Placed>()
  var file_gaps = Map<Text, Int>(), twin_gaps = Map<Identity, Int>()
  for i, verdict in review.verdicts {
    invariant every _, gap in file_gaps { 0 <= gap <= kept.size }
    invariant every _, gap in twin_gaps { 0 <= gap <= kept.size }
    invariant holds_chosen(saved, review.tightened.functions, is_saved, i)
    invariant if is_whole {
      saved.size == i and every k, one in saved {
        one.gap == 0 and one.rank == k and one.entry == review.tightened.functions[k]
      }
    }

    now = verdict.function.identity
    edit gap = file_gaps.get_or_insert_by(
      now.file,
      () => kept.partition_point(one => one.entry.file < now.file),
    )
    if verdict.ancestor is some(at) and baseline.functions[at].file == now.file {
      gap = old_gaps[at]
    }

    gap = max(gap, twin_gaps.get(now) else gap)
    twin_gaps[now] = gap
    if selection.outcomes[i] is :saved {
      saved.push(Placed { entry: review.tightened.functions[i], gap, rank: selection.stand_ins[i] })
    }
  }

  (saved + kept).sorted_by(one => (one.gap, one.rank)).map(one => one.entry)
}

// `rank` orders the entries of one gap, and a kept entry comes last in the gap before it.
data Placed { entry: Entry, gap: Int, rank: Size }

// `placed` has the chosen ones of the first `count` entries, and no others.
spec fn holds_chosen(placed: [Placed], entries: [Entry], is_chosen: [Bool], count: Int) -> Bool {
  (every one in placed {
    any k in 0..count { is_chosen[k] and one.entry == entries[k] }
  })
    and every k in 0..count {
      if is_chosen[k] {
        any one in placed { one.entry == entries[k] }
      }
    }
}
