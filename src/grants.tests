fn grant(start: Points, end: Points) -> Grant { Grant { start, end, reason: "from {start}" } }

test "a grant above the allowance is cut short, or gone" {
  held: Grants = [grant(4, 5), grant(6, 9)]
  expect left_at(held, each(9, 10)) == held
  expect left_at(held, 7) == [grant(4, 5), grant(6, 7)]
  expect left_at(held, each(5, 6)) == [grant(4, 5)]
  expect left_at(held, each(0, 4)).is_empty()
}

test "a reason is one line that isn't blank" {
  expect Reason.of(each("x", " Free items ", "a\tb", "é: \"#1\"")) is not none
  expect Reason.of(each("", " \t", "\u{a0}", "a\n", "a\rb", "a\u{c}b", "a\u{85}b", "a\u{2028}b"))
    is none
}

test "a rise is covered only if none of its points is in a gap" {
  held: Grants = [grant(2, 4), grant(4, 5), grant(6, 9)]
  expect cover(held, each(2, 3, 4), 5) and cover(held, 6, each(7, 9))
  expect not cover(held, 1, 4)
    and not cover(held, each(2, 5), each(6, 9))
    and not cover(held, 6, 10)
}
