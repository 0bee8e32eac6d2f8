import ./projects {
  Drawn, DrawnEntry, Score, allowances, code, function, saved, slow_unused, start,
}

fn names(baseline: Baseline) -> List<Text> { baseline.functions.map(entry => entry.name) }

test "a grant starts at the allowance, or the limit, and ends at the score" {
  today = [function("f", 6), function("g", 5, line: 9, family: "y")]
  next = grant(start([function("f", 4)]), today, ["a.py:9", "a.py:1"], "Why").next
  expect allowances(next, today) == [6, 5]
  expect next.functions.map(entry => entry.grants[0])
    == [Grant { start: 4, end: 6, reason: "Why" }, Grant { start: 2, end: 5, reason: "Why" }]
}

test "a renamed offender is saved under its new name, and a new one beside its neighbor" {
  baseline =
    start([function("a", 4), function("gone", 1, family: "y"), function("z", 3, family: "z")])
  today = [
    function("b", 5),
    function("new", 3, line: 2, family: "w"),
    function("y", 1, line: 3, family: "z"),
  ]
  next = grant(baseline, today, ["a.py:1", "a.py:2"], "Why").next
  expect names(next) == ["b", "new", "gone", "z"]
  expect next.functions[0].identity() == today[0].identity
  expect next.functions[2..] == baseline.functions[1..]
}

test "every place that isn't an offender's is named, once" {
  today = [function("f", 3), function("g", 2, line: 2)]
  expect grant(
    start([]),
    today,
    ["a.py:2", "a.py:1", "./a.py:1", "a.py:2", "a.py"],
    "Why",
  ) fails NotOffenders { places: ["a.py:2", "./a.py:1", "a.py"] }
}

test "a place can be given as it's printed, or as it is" {
  today = [function("f", 3, file: "a\t.py"), function("g", 4, file: "a\n.py")]
  expect allowances(grant(start([]), today, ["a\n.py:1"], "Why").next, today) == [2, 4]
  expect allowances(grant(start([]), today, ["a\u{fffd}.py:1"], "Why").next, today) == [3, 4]
}

test "an earlier twin of the same name doesn't take the grant" {
  today = [function("f", 6), function("f", 6, line: 2), function("f", 6, line: 3)]
  before = each(0..3)
  baseline = start([function("f", 3), function("f", 5)].first_items(before))
  had = allowances(baseline, today)
  expect allowances(grant(baseline, today, ["a.py:2"], "Why").next, today) == [had[0], 6, had[2]]
}

test "points that were paid back by hand leave the file, whoever is granted more" {
  today = [function("f", 6), function("g", 3, line: 2, family: "y")]
  var baseline = grant(start([]), today, ["a.py:1"], "First").next
  baseline.functions[0].allowance = 4
  next = grant(baseline, today, [each("a.py:1", "a.py:2")], "Second").next
  expect next.functions[0].grants[0] == Grant { start: 2, end: 4, reason: "First" }
}

test "a grant changes no other function's allowance or grants, and drops no entry" (
  entries: List<DrawnEntry>,
  limit: Score,
  drawn: List<(Drawn, Bool)>,
) {
  (baseline, today) = (saved(entries, limit), code(drawn.map(one => one.0)))
  before = ratchet.review(baseline, today).verdicts
  chosen = before.filter(verdict => verdict.offends() and drawn[verdict.function.line - 1].1)
  granted =
    grant(baseline, today, chosen.reversed().map(verdict => verdict.function.place()), "Why")
  expect granted.offenders == chosen

  after = ratchet.review(granted.next, today).verdicts
  for i, was in before {
    (now, score) = (after[i], was.function.score())
    if chosen.has(was) {
      expect now.allowance == score
      expect now.grants == was.grants + [Grant { start: was.allowance, end: score, reason: "Why" }]
    } else {
      expect now.allowance == was.allowance and now.grants == was.grants
    }
  }

  // The entries of functions that are gone stay, apart from any points that were paid back by hand.
  expect paid_back(slow_unused(granted.next, today)) == paid_back(slow_unused(baseline, today))
}

fn paid_back(entries: [Entry]) -> List<Entry> {
  entries.map(entry => Entry { ..entry, grants: grants.left_at(entry.grants, entry.allowance) })
}
