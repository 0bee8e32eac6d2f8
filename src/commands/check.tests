import server/scenarios { run_command, write_file }
import ./shop { cart, clear, free_items, printed, tax, total, with_baseline }

test "a moved, renamed and commented function keeps its allowance" with scenarios {
  with_baseline(options: "--limit 3", () => {
    write_file("shop/cart.py", "")
    write_file("shop/billing/sums.py", cart.replace("total", "amount").replace(":\n", ":  # if\n"))
    expect run_command("check shop") == printed("0 offenders among 2 functions.")
  })
}

test "an offender is shown with its account and where its allowance came from" with scenarios {
  (file, name, origin) =
    each(("cart.py", "total", ""), ("sums.py", "amount", ", inherited from total in cart.py"))

  expected = """
    {file}:1: {name} scores 5, over its allowance of 4{origin}
      line 3      +1  for (1)
      line 4      +4  if at depth 1 (2), 'or' (1), 'and' mixed into 'or' (1)

    1 offender among 2 functions.
    """

  with_baseline(() => {
    write_file("shop/cart.py", "")
    write_file("shop/{file}", free_items().replace("total", name) + tax)
    expect run_command("check shop") == printed(expected, 1)
  })
}

test "a short function can't get worse by moving to another file" with scenarios {
  with_baseline([("cart.py", total + clear)], () => {
    write_file("shop/cart.py", total)
    write_file(
      "shop/empty.py",
      "def clear(items):\n    if items is not None:\n        items.clear()",
    )
    outcome = run_command(each("check shop", "update shop"))
    expect outcome.exit_code == 1
      and outcome.stdout.starts_with(
        "empty.py:1: clear scores 1, over its allowance of 0, inherited from clear in cart.py\n"
      )
  })
}

test "a copy is a new function" with scenarios {
  with_baseline(options: "--limit 3", () => {
    write_file("shop/basket.py", cart)
    outcome = run_command("check shop")
    expect outcome.exit_code == 1
    expect outcome.stdout.starts_with(
      "basket.py:1: total scores 4, over its allowance of 3 as a new function\n"
    )
    expect outcome.stdout.contains("\n1 offender among 4 functions.\n")
  })
}
