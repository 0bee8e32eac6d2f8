import ./grants { Grant }
import ./shape { Shape }

// Functions of one family resemble each other, more so the closer their scores are.
fn function(name: Str, points: Size, family: Str = "x", file: Str = "a.py") -> Function {
  Function {
    identity: Identity { file, name, shape: Shape.of("{family} ".repeat(20 + points)) },
    line: 1,
    marks: List.filled(points, Mark { construct: :if_statement, line: 2, nesting: 0 }),
  }
}

fn start(functions: [Function], floor: Points = 0) -> Baseline {
  first_baseline(Policy { limit: 5, floor, exclude: [] }, functions)
}

fn allowances(baseline: Baseline) -> List<Int> {
  baseline.functions.map(entry => Int(entry.allowance))
}

test "a score may stay or fall, but not rise" {
  (was, change) = (each(1, 9), each(-1, 0, 1))
  outcome = review(start([function("f", was)]), [function(each("f", "renamed"), was + change)])
  expect outcome.passes() == (change <= 0)
  expect allowances(outcome.tightened) == [if change < 0 { was - 1 } else { was }]
}

test "a new function may score up to the limit" {
  expect review(start([]), [function("f", 5)]).passes()
  expect not review(start([]), [function("f", 6)]).passes()
}

test "neither a copy nor a stranger inherits" {
  baseline = start([function("f", 9)])
  expect allowances(review(baseline, [function("g", 9), function("f", 9)]).tightened) == [5, 9]
  expect allowances(review(baseline, [function("g", 9, family: "y")]).tightened) == [5]
}

test "tightening stops at the floor" {
  baseline = start([function("f", 1), function("g", 9)], floor: 3)
  expect allowances(baseline) == [3, 9]
  expect allowances(review(baseline, [function("f", 0), function("g", 0)]).tightened) == [3, 3]
}

test "a new function is recorded at the floor, and may then grow to it" {
  next = review(start([], floor: 3), [function("f", 1)]).tightened
  expect allowances(next) == [3]
  expect review(next, [function("f", 3)]).passes() and not review(next, [function("f", 4)]).passes()
}

test "a floor that's raised by hand raises no allowance" {
  var baseline = start([function("f", 1)])
  baseline.policy.floor = 8
  expect allowances(review(baseline, [function("f", 2), function("g", 0)]).tightened) == [1, 5]
}

const free_items = Grant { start: 4, end: 5, reason: "Free items" }
const gift_cards = Grant { start: 5, end: 7, reason: "Gift cards" }

fn with_two_grants() -> Baseline {
  var baseline = start([function("f", 7)])
  baseline.functions[0].grants = [free_items, gift_cards]
  baseline
}

test "grants go with the allowance, and not to a copy or a stranger" {
  next = review(with_two_grants(), [function("g", 7), function("h", 7)]).tightened
  expect next.functions.map(entry => entry.grants.size) == [2, 0]

  replaced = review(with_two_grants(), [function("g", 7, family: "y")]).tightened
  expect replaced.functions[0].grants.is_empty()
}

test "an update pays grants back, and they stay paid when the score rises again" {
  paid = review(with_two_grants(), [function("f", 6)]).tightened
  expect paid.functions[0].grants == [free_items, Grant { ..gift_cards, end: 6 }]
  expect review(paid, [function("f", 7)]).tightened.functions[0].grants == paid.functions[0].grants
  expect review(paid, [function("f", 4)]).tightened == start([function("f", 4)])
}

test "an allowance that's lowered by hand pays grants back" {
  var baseline = with_two_grants()
  baseline.functions[0].allowance = 5
  outcome = review(baseline, [function("f", 7)])
  expect outcome.verdicts[0].grants == [free_items]
  expect outcome.tightened.functions[0].grants == [free_items]
}

test "a function that's due another allowance or other grants is noticed" {
  today = [function("f", 7)]
  own = Due { allowance: 7, grants: [free_items, gift_cards] }
  other = each(Due { ..own, allowance: 8 }, Due { ..own, grants: [free_items] })
  expect gives_each_its_due(with_two_grants(), today, [own])
  expect not gives_each_its_due(with_two_grants(), today, [other])
}

type Few = u8 where it <= 2
type Score = u8 where it <= 12
data Drawn { file: Few, name: Few, family: Few, points: Score }

fn code(drawn: [Drawn]) -> List<Function> {
  drawn.map(one => function("f{one.name}", one.points, "x{one.family}", "{one.file}.py"))
}

test "over any history, large allowances only get fewer" (
  first: List<Drawn>,
  later: [List<Drawn>; 3],
  floor: Few,
) {
  var baseline = start(code(first), floor)
  expect review(baseline, code(first)).passes()
  for drawn in later {
    next = review(baseline, code(drawn)).tightened
    for bar in 5..12 {
      expect allowances(next).count(n => n > bar) <= allowances(baseline).count(n => n > bar)
    }

    baseline = next
  }
}

test "a second update changes nothing, and excuses nobody" (
  before: List<Drawn>,
  after: List<Drawn>,
  floor: Few,
) {
  once = review(start(code(before), floor), code(after))
  twice = review(once.tightened, code(after))
  expect twice.tightened == once.tightened
  expect twice.verdicts.map(one => one.offends()) == once.verdicts.map(one => one.offends())
}
