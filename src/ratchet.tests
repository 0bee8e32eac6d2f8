import ./shape { Shape }

// Functions of one family resemble each other, more so the closer their scores are.
fn function(name: Str, points: Size, family: Str = "x", file: Str = "a.py") -> Function {
  Function {
    identity: Identity { file, name, shape: Shape.of("{family} ".repeat(20 + points)) },
    line: 1,
    marks: List.filled(points, Mark { construct: :if_statement, line: 2, nesting: 0 }),
  }
}

fn start(functions: [Function], floor: Points = 0) -> Baseline {
  first_baseline(Policy { limit: 5, floor, exclude: [] }, functions)
}

fn allowances(baseline: Baseline) -> List<Int> {
  baseline.functions.map(entry => Int(entry.allowance))
}

test "a score may stay or fall, but not rise" {
  (was, change) = (each(1, 9), each(-1, 0, 1))
  outcome = review(start([function("f", was)]), [function(each("f", "renamed"), was + change)])
  expect outcome.passes() == (change <= 0)
  expect allowances(outcome.tightened) == [if change < 0 { was - 1 } else { was }]
}

test "a new function may score up to the limit" {
  expect review(start([]), [function("f", 5)]).passes()
  expect not review(start([]), [function("f", 6)]).passes()
}

test "neither a copy nor a stranger inherits" {
  baseline = start([function("f", 9)])
  expect allowances(review(baseline, [function("g", 9), function("f", 9)]).tightened) == [5, 9]
  expect allowances(review(baseline, [function("g", 9, family: "y")]).tightened) == [5]
}

test "tightening stops at the floor" {
  baseline = start([function("f", 1), function("g", 9)], floor: 3)
  expect allowances(baseline) == [3, 9]
  expect allowances(review(baseline, [function("f", 0), function("g", 0)]).tightened) == [3, 3]
}

test "a new function is recorded at the floor, and may then grow to it" {
  next = review(start([], floor: 3), [function("f", 1)]).tightened
  expect allowances(next) == [3]
  expect review(next, [function("f", 3)]).passes() and not review(next, [function("f", 4)]).passes()
}

test "a floor that's raised by hand raises no allowance" {
  var baseline = start([function("f", 1)])
  baseline.policy.floor = 8
  expect allowances(review(baseline, [function("f", 2), function("g", 0)]).tightened) == [1, 5]
}

type Few = u8 where it <= 2
type Score = u8 where it <= 12
data Drawn { file: Few, name: Few, family: Few, points: Score }

fn code(drawn: [Drawn]) -> List<Function> {
  drawn.map(one => function("f{one.name}", one.points, "x{one.family}", "{one.file}.py"))
}

test "over any history, large allowances only get fewer" (
  first: List<Drawn>,
  later: [List<Drawn>; 3],
  floor: Few,
) {
  var baseline = start(code(first), floor)
  expect review(baseline, code(first)).passes()
  for drawn in later {
    next = review(baseline, code(drawn)).tightened
    for bar in 5..12 {
      expect allowances(next).count(n => n > bar) <= allowances(baseline).count(n => n > bar)
    }

    baseline = next
  }
}

test "a second update changes nothing, and excuses nobody" (
  before: List<Drawn>,
  after: List<Drawn>,
  floor: Few,
) {
  once = review(start(code(before), floor), code(after))
  twice = review(once.tightened, code(after))
  expect twice.tightened == once.tightened
  expect twice.verdicts.map(one => one.offends()) == once.verdicts.map(one => one.offends())
}
