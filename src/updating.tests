import ./grants { Grant }
import ./pairing { Identity }
import ./projects {
  Bit, Drawn, DrawnEntry, Score, allowances, code, function, saved, slow_unused, start,
}
import ./ratchet { Function }

fn updated(files: [Text], baseline: Baseline, today: [Function]) -> Baseline {
  only(Set.of(files), baseline, ratchet.review(baseline, today)).next
}

// A function that's like none of another name.
fn distinct(file: Str, name: Str, points: Size) -> Function {
  function(name, points, file: file, family: name)
}

test "a named file's entries are lowered, added and dropped, and no other's are" {
  baseline = start([
    distinct("a.py", "f", 4),
    distinct("a.py", "gone", 1),
    distinct("b.py", "g", 4),
    distinct("b.py", "lost", 1),
  ])

  today = [
    distinct("a.py", "new", 2),
    distinct("a.py", "f", 3),
    distinct("b.py", "g", 3),
    distinct("b.py", "fresh", 1),
  ]

  expect updated(["a.py"], baseline, today).functions
    == start(today[..2]).functions + baseline.functions[2..]
  expect updated(["b.py"], baseline, today).functions
    == baseline.functions[..2] + start(today[2..]).functions
}

test "a move is saved only if both of its files are named" {
  var baseline = start([distinct("a.py", "f", 6)])
  baseline.functions[0].grants = [Grant { start: 3, end: 6, reason: "Why" }]
  today = [function(each("f", "renamed"), 5, file: "b.py", family: "f")]
  expect updated(["a.py", "b.py"], baseline, today).functions
    == [Entry.of(today[0].identity, 5, [Grant { start: 3, end: 5, reason: "Why" }])]
  expect updated([each("a.py", "b.py", "c.py")], baseline, today) == baseline
}

test "a move that waits holds up nothing else in either file" {
  (f, g, h) = (distinct("a.py", "f", 4), distinct("b.py", "g", 4), distinct("a.py", "h", 4))
  today = [distinct("b.py", "g", 1), distinct("b.py", "new", 1), distinct("b.py", "f", 4)]
  expect updated(["a.py"], start([f, h, g]), today) == start([f, g])
  expect updated(["b.py"], start([f, h, g]), today) == start([f, h, today[0], today[1]])
}

test "a function that moves in behind its twin keeps its own allowance" {
  twin = distinct("a.py", "f", 5)
  var baseline = start([distinct("b.py", "f", 5), twin])
  baseline.functions[1].allowance = 3
  next = updated(["a.py", "b.py"], baseline, [twin, twin])
  expect next.functions.map(entry => entry.file) == ["a.py", "a.py"]
  expect allowances(next, [twin, twin]) == [3, 5]
}

test "a twin that comes before a waiting move is saved" {
  twin = distinct("a.py", "f", 5)
  baseline = start([distinct("a.py", "f", 3), distinct("b.py", "f", 5)])
  expect allowances(baseline, [twin, twin]) == [3, 5]
  expect updated(["b.py"], baseline, [twin, twin]) == baseline
  expect updated(["a.py"], baseline, [twin, twin]).functions
    == [Entry.of(twin.identity, 3), baseline.functions[1]]
}

fn outcomes(files: [Text], baseline: Baseline, today: [Function]) -> List<Outcome> {
  only(Set.of(files), baseline, ratchet.review(baseline, today)).selection.outcomes
}

test "a twin waits if a waiting move would take its allowance" {
  twin = distinct("b.py", "f", 5)
  baseline = start([distinct("a.py", "f", 5), distinct("c.py", "f", 4)].first_items(each(1, 2)))
  expect outcomes(["b.py", "c.py"], baseline, [twin, twin]) == [:waiting_move(0), :waiting_twin]
  expect updated(["b.py", "c.py"], baseline, [twin, twin]) == baseline
}

test "a twin waits if a waiting move would lose only its grants" {
  twin = distinct("b.py", "f", 5)
  var baseline = start([distinct("a.py", "f", 5)], limit: 5)
  baseline.functions[0].grants = [Grant { start: 3, end: 5, reason: "Why" }]
  expect updated(["b.py"], baseline, [twin, twin]) == baseline
}

test "a twin is saved if that alters nothing, in the place of the one that will take its entry" {
  (twin, other) = (distinct("b.py", "f", 2), distinct("b.py", "g", 1))
  (moved, today) = (distinct("a.py", "f", 2), [twin, other, twin])
  expect outcomes(["b.py"], start([moved]), today) == [:waiting_move(0), :saved, :saved]
  expect updated(["b.py"], start([moved]), today) == start([moved, twin, other])
}

test "a twin waits if saving it would make two waiting moves trade allowances" {
  var baseline = start([function("old", 2), function("older", 2), distinct("a.py", "h", 1)])
  baseline.functions[1].allowance = 7
  (f, g) = (function("f", 2, file: "b.py"), function("g", 2, file: "b.py"))
  h = distinct("b.py", "h", 1)
  expect outcomes(["b.py"], baseline, [h, f, g, f, h])
    == [:waiting_move(2), :waiting_move(0), :waiting_move(1), :waiting_twin, :saved]
}

// Saving the second `f` would put `g` ahead of the first. Once that `f` waits, saving the second
// `h` would put it ahead of the first `h`.
test "a twin waits if it would only do harm now that another is held back" {
  baseline = start(List.filled(3, function("old", 2)))
  today = ["f", "g", "h", "f", "h"].map(name => function(name, 2, file: "b.py"))
  expect outcomes(["b.py"], baseline, today)
    == [:waiting_move(0), :waiting_move(1), :waiting_move(2), :waiting_twin, :waiting_twin]
}

test "a new file's entries go where a plain update would put them" {
  today = ["a.py", "a/b.py", "b.py"].map(file => distinct(file, file, 1))
  file = each(today).identity.file
  baseline = start(today.filter(one => one.identity.file != file))
  expect updated([file], baseline, today) == start(today)
}

test "an entry that's out of order stays in its place" {
  (f, g, h) = (distinct("a.py", "f", 1), distinct("b.py", "g", 1), distinct("b.py", "h", 1))
  expect updated(["b.py"], start([h, f, g]), [f, g, h]) == start([h, f, g])
}

test "naming every file is a plain update" (
  entries: List<DrawnEntry>,
  limit: Score,
  drawn: List<Drawn>,
) {
  baseline = saved(entries, limit)
  review = ratchet.review(baseline, code(drawn))
  expect only(Set.of(["0.py", "1.py"]), baseline, review) == whole(baseline, review)
}

// With a third file, a function can also move between two that aren't named.
data Project {
  entries: List<(DrawnEntry, Bool)>,
  limit: Score,
  functions: List<(Drawn, Bool)>,
  is_doubled: Bool,  // whether each function has a later twin in its file
}

fn Project.baseline(self) -> Baseline {
  var baseline = saved(@entries.map(one => one.0), @limit)
  for at, (_, is_third) in @entries {
    if is_third { baseline.functions[at].file = "2.py" }
  }

  baseline
}

fn Project.code(self) -> List<Function> {
  var today = code(@functions.map(one => one.0))
  for i, (_, is_third) in @functions {
    if is_third { today[i].identity.file = "2.py" }
  }

  if @is_doubled { today = today + today }
  today.sorted_by(one => one.identity.file[..])
}

fn file_names(is_named: [Bool; 3]) -> List<Text> {
  [0, 1, 2].filter(number => is_named[number]).map(number => "{number}.py")
}

test "the files that aren't named have the same entries, in the same order" (
  project: Project,
  is_named: [Bool; 3],
) {
  (baseline, files) = (project.baseline(), file_names(is_named))
  expect updated(files, baseline, project.code()).functions
      .filter(entry => not files.has(entry.file))
    == baseline.functions.filter(entry => not files.has(entry.file))
}

test "each function is tightened, or else keeps its allowance and grants" (
  project: Project,
  is_named: [Bool; 3],
) {
  (baseline, today, files) = (project.baseline(), project.code(), file_names(is_named))
  (next, found) = (updated(files, baseline, today), outcomes(files, baseline, today))
  (before, after) = (ratchet.review(baseline, today), ratchet.review(next, today))

  var moves = List<Identity>()
  for i, was in before.verdicts {
    (now, tightened) = (after.verdicts[i], before.tightened.functions[i])
    is_named_here = files.has(tightened.file)
    if was.ancestor is some(at) and files.has(baseline.functions[at].file) != is_named_here {
      moves.push(today[i].identity)
      expect found[i] == :waiting_move(at)
    } else if is_named_here {
      expect found[i] is :saved or (found[i] is :waiting_twin and moves.has(today[i].identity))
    } else {
      expect found[i] is :unrelated
    }

    if found[i] is :saved and moves.has(today[i].identity) {
      // It trades entries with a twin that's waiting.
      expect next.functions.has(tightened)
      expect now.allowance == tightened.allowance and now.grants == tightened.grants
    } else if found[i] is :saved {
      expect now.ancestor is some(at) and next.functions[at] == tightened
    } else {
      expect now.allowance == was.allowance and now.grants == was.grants
    }
  }

  expect slow_unused(next, today)
    == slow_unused(baseline, today).filter(entry => not files.has(entry.file))
}

test "a second update of the same files changes nothing, and a plain one finishes the job" (
  project: Project,
  is_named: [Bool; 3],
) {
  (baseline, today, files) = (project.baseline(), project.code(), file_names(is_named))
  next = updated(files, baseline, today)
  expect updated(files, next, today) == next
  expect ratchet.review(next, today).tightened == ratchet.review(baseline, today).tightened
}

// Everything here has the same structure, and moves to b.py, so all that tells two apart is a name.
data Twin { is_named: Bool, name: Bit, is_renamed: Bool, allowance: Bit }

test "among many twins, each keeps what it's due, and a second update changes nothing" (
  twins: List<Twin>,
  limit: Bit,
  names: List<Bit>,
) {
  var baseline = start([], limit)
  for twin in twins {
    name = if twin.is_renamed { "old" } else { "f{twin.name}" }
    was = function(name, 1, file: if twin.is_named { "c.py" } else { "a.py" })
    baseline.functions.push(Entry.of(was.identity, twin.allowance))
  }

  today = names.map(name => function("f{name}", 1, file: "b.py"))
  next = updated(["b.py", "c.py"], baseline, today)
  expect allowances(next, today) == allowances(baseline, today)
  expect updated(["b.py", "c.py"], next, today) == next
}

test "a new twin waits just if saving it would alter an allowance" (moved: List<Bit>) {
  (twin, first) = (function("f", 1, file: "b.py"), function("f", 1).identity)
  baseline = Baseline { ..start([]), functions: moved.map(allowance => Entry.of(first, allowance)) }
  today = List.filled(moved.size + 1, twin)
  forced = Baseline { ..baseline, functions: baseline.functions + start([twin]).functions }
  is_harmless = allowances(forced, today)[..moved.size] == allowances(baseline, today)[..moved.size]
  expect updated(["b.py"], baseline, today) == if is_harmless { forced } else { baseline }
}
