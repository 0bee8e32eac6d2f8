import ./granting
import ./projects { Drawn, DrawnEntry, Score, code, function, saved, start }

fn with_policy(limit: Points, floor: Points, exclude: List<Pattern>) -> Baseline {
  Baseline { policy: Policy { limit, floor, exclude }, functions: [] }
}

test "only a looser policy is listed, in order, and an exclusion only once" {
  (strict, loose) = (with_policy(5, 0, ["b/"]), with_policy(6, 1, ["c/", "b/", "a/", "c/"]))
  expect compare(strict, loose, []).loosenings
    == [:limit(5, 6), :floor(0, 1), :exclusion("c/"), :exclusion("a/")]
  expect compare(each(strict, loose), strict, []).passes()
}

fn spans(earlier: Baseline, current: Baseline, today: [Function]) -> List<(Int, Int)> {
  compare(earlier, current, today).rises.map(rise => (Int(rise.was), Int(rise.now)))
}

test "a function that a baseline lacks has that baseline's limit" {
  (simple, tangled) = ([function("f", 1)], [function("f", 6)])
  expect spans(start([], limit: 2), start(tangled, limit: 4), tangled) == [(2, 6)]
  expect spans(start(simple, limit: 2), start([], limit: 4), simple) == [(1, 4)]
  expect spans(start([], limit: 2), start([], limit: 4), simple) == [(2, 4)]
  expect spans(start([], limit: 2), start(simple, limit: 4), simple).is_empty()
}

// The ticket's words, a point at a time.
test "an audit agrees with a slow model" (
  earlier_entries: List<DrawnEntry>,
  current_entries: List<DrawnEntry>,
  limits: (Score, Score),
  drawn: List<Drawn>,
) {
  (earlier, current) = (saved(earlier_entries, limits.0), saved(current_entries, limits.1))
  today = code(drawn)
  before = ratchet.review(earlier, today).verdicts
  var expected = List<Rise>()
  for i, verdict in ratchet.review(current, today).verdicts {
    (was, now) = (before[i].allowance, verdict.allowance)
    if now <= was { continue }

    var held = List<Grant>(), is_explained = true
    if verdict.ancestor is some(at) {
      for grant in current.functions[at].grants {
        if grant.start < now and grant.end > was {
          held.push(Grant { ..grant, end: min(grant.end, now) })
        }
      }
    }

    for point in was + 1..=now {
      if not held.any(grant => grant.start < point <= grant.end) { is_explained = false }
    }

    expected.push(Rise { function: today[i], was, now, grants: held, is_explained })
  }

  audited = compare(earlier, current, today)
  expect audited.rises == expected
  expect audited.passes() == (limits.1 <= limits.0 and expected.all(rise => rise.is_explained))
}

test "putting the earlier baseline back and granting always passes" (
  entries: List<DrawnEntry>,
  limit: Score,
  drawn: List<Drawn>,
) {
  (earlier, today) = (saved(entries, limit), code(drawn))
  offenders = ratchet.review(earlier, today).verdicts.filter(verdict => verdict.offends())
  granted = granting.grant(earlier, today, offenders.map(one => one.function.place()), "Why").next
  updated = ratchet.review(granted, today)
  audited = compare(earlier, each(granted, updated.tightened), today)
  expect updated.passes() and audited.passes() and audited.rises.size == offenders.size
}

// The entries that a function could still come and take.
fn spare(baseline: Baseline, today: [Function]) -> List<baseline.Entry> {
  verdicts = ratchet.review(baseline, today).verdicts
  var entries = List<baseline.Entry>()
  for at, entry in baseline.functions {
    if not verdicts.any(verdict => verdict.ancestor == at) { entries.push(entry) }
  }

  entries
}

test "an audit that passes leaves no more room for later than the earlier baseline did" (
  entries: List<DrawnEntry>,
  added: List<DrawnEntry>,
  limit: Score,
  drawn: List<Drawn>,
) {
  (earlier, current, today) = (saved(entries, limit), saved(entries + added, limit), code(drawn))
  if not compare(earlier, current, today).passes() { return }

  for entry in spare(current, today).filter(entry => entry.allowance > limit) {
    room = [earlier, current].map(baseline => spare(baseline, today).count(other => {
      other.file == entry.file and other.name == entry.name and other.allowance >= entry.allowance
    }))

    expect room[1] <= room[0]
  }
}
