import ./granting
import ./projects { Drawn, DrawnEntry, Score, code, function, saved, slow_unused, start }

fn with_policy(limit: Points, floor: Points, exclude: List<Pattern>) -> Baseline {
  Baseline { policy: Policy { limit, floor, exclude }, functions: [] }
}

test "only a looser policy is listed, in order, and an exclusion only once" {
  (strict, loose) = (with_policy(5, 0, ["b/"]), with_policy(6, 1, ["c/", "b/", "a/", "c/"]))
  expect compare(strict, loose, [], Set()).loosenings
    == [:limit(5, 6), :floor(0, 1), :exclusion("c/"), :exclusion("a/")]
  expect compare(each(strict, loose), strict, [], Set()).passes()
}

fn spans(earlier: Baseline, current: Baseline, today: [Function]) -> List<(Int, Int)> {
  compare(earlier, current, today, Set()).rises.map(rise => (Int(rise.was), Int(rise.now)))
}

test "a function that a baseline lacks has that baseline's limit" {
  (simple, tangled) = ([function("f", 1)], [function("f", 6)])
  expect spans(start([], limit: 2), start(tangled, limit: 4), tangled) == [(2, 6)]
  expect spans(start(simple, limit: 2), start([], limit: 4), simple) == [(1, 4)]
  expect spans(start([], limit: 2), start([], limit: 4), simple) == [(2, 4)]
  expect spans(start([], limit: 2), start(simple, limit: 4), simple).is_empty()
}

// The model follows README.md's account of an audit, a point at a time.
test "an audit agrees with a slow model" (
  earlier_entries: List<DrawnEntry>,
  current_entries: List<DrawnEntry>,
  limits: (Score, Score),
  drawn: List<Drawn>,
) {
  (earlier, current) = (saved(earlier_entries, limits.0), saved(current_entries, limits.1))
  today = code(drawn)
  before = ratchet.review(earlier, today).verdicts
  var expected = List<Rise>()
  for i, verdict in ratchet.review(current, today).verdicts {
    (was, now) = (before[i].allowance, verdict.allowance)
    if now <= was { continue }

    var held = List<Grant>(), is_explained = true
    if verdict.ancestor is some(at) {
      for grant in current.functions[at].grants {
        if grant.start < now and grant.end > was {
          held.push(Grant { ..grant, end: min(grant.end, now) })
        }
      }
    }

    for point in was + 1..=now {
      if not held.any(grant => grant.start < point <= grant.end) { is_explained = false }
    }

    expected.push(Rise { function: today[i], was, now, grants: held, is_explained })
  }

  audited = compare(earlier, current, today, Set())
  expect audited.rises == expected
  unused = slow_unexcused(slow_unused(earlier, today), slow_unused(current, today), limits.0)
  expect audited.unused == unused
  expect audited.passes()
    == (limits.1 <= limits.0 and unused.is_empty() and expected.all(rise => rise.is_explained))
}

// From the highest down, each entry uses up the highest that's left of its file and name.
fn slow_unexcused(was: [Entry], now: [Entry], limit: Points) -> List<Entry> {
  var left = was.sorted_by(entry => -entry.allowance), listed = List<Int>()
  for at in List.filled_by(now.size, i => i).sorted_by(i => -now[i].allowance) {
    found = left.find_where(entry => entry.file == now[at].file and entry.name == now[at].name)
    excused = if found is some(k) { left.remove(k).allowance } else { 0 }
    if now[at].allowance > max(limit, excused) { listed.push(at) }
  }

  listed.sorted().map(at => now[at])
}

fn unexcused_allowances(was: [Size], now: [Size]) -> List<Int> {
  baselines = [was, now].map(scores => start(scores.map(points => function("f", points))))
  compare(baselines[0], baselines[1], [], Set()).unused.map(entry => Int(entry.allowance))
}

test "unused entries of one name are compared highest with highest" {
  expect unexcused_allowances([5, 9], [8, 2, 5]).is_empty()
  expect unexcused_allowances([5, 9], [6, 9]) == [6]
  expect unexcused_allowances([5], [5, 5]) == [5]
  expect unexcused_allowances([5], [4, 9]) == [4, 9]
}

test "an entry that's in use doesn't excuse a copy of itself" {
  today = [function("f", 5)]
  expect compare(start(today), start([today[0], today[0]]), today, Set()).unused
    == start(today).functions
}

test "putting the earlier baseline back and granting always passes" (
  entries: List<DrawnEntry>,
  limit: Score,
  drawn: List<Drawn>,
) {
  (earlier, today) = (saved(entries, limit), code(drawn))
  offenders = ratchet.review(earlier, today).verdicts.filter(verdict => verdict.offends())
  granted = granting.grant(earlier, today, offenders.map(one => one.function.place()), "Why").next
  updated = ratchet.review(granted, today)
  audited = compare(earlier, each(granted, updated.tightened), today, Set())
  expect updated.passes() and audited.passes() and audited.rises.size == offenders.size
}

test "an audit that passes leaves no more room for later than the earlier baseline did" (
  entries: List<DrawnEntry>,
  added: List<DrawnEntry>,
  limit: Score,
  drawn: List<Drawn>,
) {
  (earlier, current, today) = (saved(entries, limit), saved(entries + added, limit), code(drawn))
  if not compare(earlier, current, today, Set()).passes() { return }

  for entry in slow_unused(current, today).filter(entry => entry.allowance > limit) {
    room = [earlier, current].map(baseline => slow_unused(baseline, today).count(other => {
      other.file == entry.file and other.name == entry.name and other.allowance >= entry.allowance
    }))

    expect room[1] <= room[0]
  }
}

test "a skipped file is listed once, in the earlier order, unless its functions are all elsewhere" {
  files = ["z.py", "moved.py", "a.py", "z.py", "deleted.py"]
  earlier = start(files.map(file => function(file, 1, file: file, family: file)))
  today = [function("moved.py", 1, file: "b.py", family: "moved.py")]
  audited =
    compare(earlier, each(earlier, start(today)), today, Set.of(["a.py", "moved.py", "z.py"]))
  expect audited.skipped == ["z.py", "a.py"] and audited.unexplained() == 2
}
