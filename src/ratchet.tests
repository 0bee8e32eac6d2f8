import ./grants { Grant }
import ./projects { Few, WideDrawn, function, start, wide_code }

const limit = 5

fn saved_allowances(baseline: Baseline) -> List<Int> {
  baseline.functions.map(entry => Int(entry.allowance))
}

test "a score may stay or fall, but not rise" {
  (was, change) = (each(1, 9), each(-1, 0, 1))
  outcome =
    review(start([function("f", was)], limit), [function(each("f", "renamed"), was + change)])
  expect outcome.passes() == (change <= 0)
  expect saved_allowances(outcome.tightened) == [if change < 0 { was - 1 } else { was }]
}

test "a new function may score up to the limit" {
  expect review(start([], limit), [function("f", 5)]).passes()
  expect not review(start([], limit), [function("f", 6)]).passes()
}

test "neither a copy nor a function of another name and structure inherits" {
  baseline = start([function("f", 9)], limit)
  expect saved_allowances(review(baseline, [function("g", 9), function("f", 9)]).tightened)
    == [5, 9]
  expect saved_allowances(review(baseline, [function("g", 9, family: "y")]).tightened) == [5]
}

test "tightening stops at the floor" {
  baseline = start([function("f", 1), function("g", 9)], limit, floor: 3)
  expect saved_allowances(baseline) == [3, 9]
  expect saved_allowances(review(baseline, [function("f", 0), function("g", 0)]).tightened)
    == [3, 3]
}

test "a new function is recorded at the floor, and may then grow to it" {
  next = review(start([], limit, floor: 3), [function("f", 1)]).tightened
  expect saved_allowances(next) == [3]
  expect review(next, [function("f", 3)]).passes() and not review(next, [function("f", 4)]).passes()
}

test "a floor that's raised by hand raises no allowance" {
  var baseline = start([function("f", 1)], limit)
  baseline.policy.floor = 8
  expect saved_allowances(review(baseline, [function("f", 2), function("g", 0)]).tightened)
    == [1, 5]
}

const free_items = Grant { start: 4, end: 5, reason: "Free items" }
const gift_cards = Grant { start: 5, end: 7, reason: "Gift cards" }

fn with_two_grants() -> Baseline {
  var baseline = start([function("f", 7)], limit)
  baseline.functions[0].grants = [free_items, gift_cards]
  baseline
}

test "grants go with the allowance, and not to a copy or a function that doesn't match" {
  next = review(with_two_grants(), [function("g", 7), function("h", 7)]).tightened
  expect next.functions.map(entry => entry.grants.size) == [2, 0]

  replaced = review(with_two_grants(), [function("g", 7, family: "y")]).tightened
  expect replaced.functions[0].grants.is_empty()
}

test "an update pays grants back, and they stay paid when the score rises again" {
  paid = review(with_two_grants(), [function("f", 6)]).tightened
  expect paid.functions[0].grants == [free_items, Grant { ..gift_cards, end: 6 }]
  expect review(paid, [function("f", 7)]).tightened.functions[0].grants == paid.functions[0].grants
  expect review(paid, [function("f", 4)]).tightened == start([function("f", 4)], limit)
}

test "an allowance that's lowered by hand pays grants back" {
  var baseline = with_two_grants()
  baseline.functions[0].allowance = 5
  outcome = review(baseline, [function("f", 7)])
  expect outcome.verdicts[0].grants == [free_items]
  expect outcome.tightened.functions[0].grants == [free_items]
}

test "a function that's due another allowance or other grants is noticed" {
  today = [function("f", 7)]
  own = Due { allowance: 7, grants: [free_items, gift_cards] }
  other = each(Due { ..own, allowance: 8 }, Due { ..own, grants: [free_items] })
  expect gives_each_its_due(with_two_grants(), today, [own])
  expect not gives_each_its_due(with_two_grants(), today, [other])
}

test "over any history, large allowances only get fewer" (
  first: List<WideDrawn>,
  later: [List<WideDrawn>; 3],
  floor: Few,
) {
  var baseline = start(wide_code(first), limit, floor)
  expect review(baseline, wide_code(first)).passes()
  for drawn in later {
    next = review(baseline, wide_code(drawn)).tightened
    for bar in 5..12 {
      expect saved_allowances(next).count(n => n > bar)
        <= saved_allowances(baseline).count(n => n > bar)
    }

    baseline = next
  }
}

test "a second update changes nothing, and excuses nobody" (
  before: List<WideDrawn>,
  after: List<WideDrawn>,
  floor: Few,
) {
  once = review(start(wide_code(before), limit, floor), wide_code(after))
  twice = review(once.tightened, wide_code(after))
  expect twice.tightened == once.tightened
  expect twice.verdicts.map(one => one.offends()) == once.verdicts.map(one => one.offends())
}
