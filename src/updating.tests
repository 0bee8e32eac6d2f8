import ./grants { Grant }
import ./projects { Bit, Drawn, DrawnEntry, Score, code, function, saved, start }
import ./ratchet { Function }

fn updated(files: [Text], baseline: Baseline, today: [Function]) -> Baseline {
  only(Set.of(files), baseline, ratchet.review(baseline, today)).next
}

fn allowances(baseline: Baseline, functions: [Function]) -> List<Int> {
  ratchet.review(baseline, functions).verdicts.map(verdict => Int(verdict.allowance))
}

// A function that's like none of another name.
fn distinct(file: Str, name: Str, points: Size) -> Function {
  function(name, points, file: file, family: name)
}

test "a file can be named as it's printed, or as it is" {
  baseline = start([distinct("a\t.py", "f", 1)])
  expect named_files(["a\n.py"], ["a\n.py"], baseline).keys() == ["a\n.py"]
  expect named_files(["a\u{fffd}.py"], ["a\n.py"], baseline).keys() == ["a\n.py", "a\t.py"]
}

test "a named file's entries are lowered, added and dropped, and no other's are" {
  baseline = start([
    distinct("a.py", "f", 4),
    distinct("a.py", "gone", 1),
    distinct("b.py", "g", 4),
    distinct("b.py", "lost", 1),
  ])

  today = [
    distinct("a.py", "new", 2),
    distinct("a.py", "f", 3),
    distinct("b.py", "g", 3),
    distinct("b.py", "fresh", 1),
  ]

  expect updated(["a.py"], baseline, today).functions
    == start(today[..2]).functions + baseline.functions[2..]
  expect updated(["b.py"], baseline, today).functions
    == baseline.functions[..2] + start(today[2..]).functions
}

test "a move is saved whole if either of its files is named, and not if neither is" {
  var baseline = start([distinct("a.py", "f", 6)])
  baseline.functions[0].grants = [Grant { start: 3, end: 6, reason: "Why" }]
  today = [function(each("f", "renamed"), 5, file: "b.py", family: "f")]
  expect updated([each("a.py", "b.py")], baseline, today).functions
    == [Entry.of(today[0].identity, 5, [Grant { start: 3, end: 5, reason: "Why" }])]
  expect updated(["c.py"], baseline, today) == baseline
}

test "a move into another file saves nothing else of that file" {
  (f, g, h) = (distinct("b.py", "f", 4), distinct("b.py", "g", 4), distinct("b.py", "h", 4))
  today = [distinct("b.py", "g", 1), distinct("b.py", "new", 1), f]
  expect updated(["a.py"], start([distinct("a.py", "f", 4), g, h]), today) == start([g, f, h])
}

test "a function that moves in behind its twin keeps its own allowance" {
  twin = distinct("a.py", "f", 5)
  var baseline = start([distinct("b.py", "f", 5), twin])
  baseline.functions[1].allowance = 3
  next = updated(["b.py"], baseline, [twin, twin])
  expect next.functions.map(entry => entry.file) == ["a.py", "a.py"]
  expect allowances(next, [twin, twin]) == [3, 5]
}

test "a move waits for an earlier twin whose entry is out of date" {
  twin = distinct("a.py", "f", 5)
  baseline = start([distinct("a.py", "f", 3), distinct("b.py", "f", 5)])
  expect allowances(baseline, [twin, twin]) == [3, 5]
  expect updated(["b.py"], baseline, [twin, twin]) == baseline
  expect updated(["a.py"], baseline, [twin, twin])
    == ratchet.review(baseline, [twin, twin]).tightened
}

test "a new file's entries go where a plain update would put them" {
  today = ["a.py", "a/b.py", "b.py"].map(file => distinct(file, file, 1))
  file = each(today).identity.file
  baseline = start(today.filter(one => one.identity.file != file))
  expect updated([file], baseline, today) == start(today)
}

test "an entry that's out of order stays in its place" {
  (f, g, h) = (distinct("a.py", "f", 1), distinct("b.py", "g", 1), distinct("b.py", "h", 1))
  expect updated(["b.py"], start([h, f, g]), [f, g, h]) == start([h, f, g])
}

test "naming every file is a plain update" (
  entries: List<DrawnEntry>,
  limit: Score,
  drawn: List<Drawn>,
) {
  baseline = saved(entries, limit)
  review = ratchet.review(baseline, code(drawn))
  expect only(Set.of(["0.py", "1.py"]), baseline, review) == whole(baseline, review)
}

// With a third file, a function can also move between two that aren't named.
data Project { entries: List<(DrawnEntry, Bool)>, limit: Score, functions: List<(Drawn, Bool)> }

fn Project.baseline(self) -> Baseline {
  var baseline = saved(@entries.map(one => one.0), @limit)
  for at, (_, is_third) in @entries {
    if is_third { baseline.functions[at].file = "2.py" }
  }

  baseline
}

fn Project.code(self) -> List<Function> {
  var today = code(@functions.map(one => one.0))
  for i, (_, is_third) in @functions {
    if is_third { today[i].identity.file = "2.py" }
  }

  today.sorted_by(one => one.identity.file[..])
}

fn file_names(is_named: [Bool; 3]) -> List<Text> {
  [0, 1, 2].filter(number => is_named[number]).map(number => "{number}.py")
}

test "the files that aren't named have the same entries, in the same order" (
  project: Project,
  is_named: [Bool; 3],
) {
  (baseline, files) = (project.baseline(), file_names(is_named))
  expect updated(files, baseline, project.code()).functions
      .filter(entry => not files.has(entry.file))
    == baseline.functions.filter(entry => not files.has(entry.file))
}

test "the named files' functions are tightened, and unrelated entries stay in their order" (
  project: Project,
  is_named: [Bool; 3],
) {
  (baseline, today, files) = (project.baseline(), project.code(), file_names(is_named))
  next = updated(files, baseline, today)
  (before, after) = (ratchet.review(baseline, today), ratchet.review(next, today))

  var related = List<Int>()
  for i, was in before.verdicts {
    (now, tightened) = (after.verdicts[i], before.tightened.functions[i])
    is_unchanged = now.allowance == was.allowance and now.grants == was.grants
    is_tightened = now.ancestor is some(at) and next.functions[at] == tightened
    if files.has(tightened.file) {
      related.push(i)
      expect is_tightened
    } else if was.ancestor is some(at) and files.has(baseline.functions[at].file) {
      related.push(i)
      follows_twin = today[..i].any(other => other.identity == today[i].identity)
      expect is_tightened or (follows_twin and is_unchanged)
    } else {
      expect is_unchanged
    }
  }

  expect other_entries(next, after, related)
    == other_entries(baseline, before, related).filter(entry => not files.has(entry.file))
}

// The entries that none of these functions descends from.
fn other_entries(baseline: Baseline, review: Review, functions: [Int]) -> List<Entry> {
  var entries = List<Entry>()
  for at, entry in baseline.functions {
    if not functions.any(i => review.verdicts[i].ancestor == at) { entries.push(entry) }
  }

  entries
}

test "a second update of the same files changes nothing, and a plain one finishes the job" (
  project: Project,
  is_named: [Bool; 3],
) {
  (baseline, today, files) = (project.baseline(), project.code(), file_names(is_named))
  next = updated(files, baseline, today)
  expect updated(files, next, today) == next
  expect ratchet.review(next, today).tightened == ratchet.review(baseline, today).tightened
}
