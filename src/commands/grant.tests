import server/scenarios {
  check_all_or_nothing, check_concurrent, read_file, run_command, write_file,
}
import ./shop {
  baseline_file, free_items, printed, refused, with_baseline, with_grants, with_offenders,
}

test "grant excuses the offenders that it names, and no others" with scenarios {
  with_grants(() => {
    outcome = run_command("check shop")
    expect outcome.stdout.starts_with("cart.py:11: tax scores 2, over its allowance of 1\n")
    expect outcome.stdout.ends_with("\n1 offender among 3 functions.\n")
  })
}

test "grant changes nothing if any place isn't an offender's" with scenarios {
  with_offenders(() => {
    expect run_command("grant --at cart.py:1 --reason 'Free items' shop").exit_code == 0
    saved = read_file(baseline_file)
    place = each("cart.py:1", "cart.py:10", "cart.py", "till.py:9")
    expect run_command("grant --at cart.py:9 --at {place} --reason Refunds shop")
      == refused("{place} isn't the place of an offender, as `ratchet check` prints it")
    expect read_file(baseline_file) == saved
  })
}

test "grant needs a place, and a reason on one line" with scenarios {
  (options, message) = each(
    ("--at cart.py:1 --reason ' '", "--reason: can't be blank"),
    ("--at cart.py:1 --reason ''", "--reason: can't be blank"),
    ("--at cart.py:1 --reason 'a\nb'", "--reason: can't have a line break"),
    ("--at cart.py:1", "--reason is needed"),
    ("--reason Why", "--at: is needed"),
  )

  with_offenders(() => {
    outcome = run_command("grant {options} shop")
    expect outcome.exit_code == 2 and outcome.stdout == "" and outcome.stderr.contains(message)
    expect read_file(baseline_file) == read_file("old.json")
  })
}

test "grant follows a renamed offender, and leaves the rest for update" with scenarios {
  expected = """
    0 offenders among 2 functions.
    Updated the baseline:
      added    pick in cart.py, with an allowance of 1
      dropped  tax in cart.py
    """

  with_baseline(() => {
    write_file("shop/cart.py", "def pick(a, b): return a or b")
    write_file("shop/a:b/sums.py", free_items().replace("total", "amount"))
    expect run_command("grant shop --at a:b/sums.py:1 --reason Why")
      == printed("a:b/sums.py:1: amount is allowed 5, up from 4")
    expect run_command("update shop") == printed(expected)
  })
}

test "whatever fails, a grant leaves the old baseline or the new one" with scenarios {
  command = "grant --at cart.py:1 --at ship.py:1 --reason Why shop"
  with_offenders(() => check_all_or_nothing(command))
}

test "grants and updates that run at once lose none of each other's work" with scenarios {
  (one, other) = ("grant --at cart.py:1 --reason One", "grant --at ship.py:1 --reason Other")
  (first, second) = each((one, other), (one, one), (one, "update"), ("update", one))
  with_offenders(() => {
    write_file("shop/cart.py", free_items())  // The update has `tax` to drop.
    check_concurrent("{first} shop", "{second} shop")
  })
}
