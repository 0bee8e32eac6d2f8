import server/scenarios { check_all_or_nothing, read_file, run_command, write_file }
import ./shop {
  baseline_file, cart, free_items, printed, refunds, refused, simple_total, tax, total,
  with_baseline, with_shop,
}

test "update follows a function, and keeps the ground that it gained" with scenarios {
  expected = """
    0 offenders among 2 functions.
    Updated the baseline:
      added    pick in cart.py, with an allowance of 1
      followed total in cart.py to amount in sums.py
      lowered  amount in sums.py from 4 to 3
      dropped  tax in cart.py
    """

  with_baseline(() => {
    write_file("shop/cart.py", "def pick(a, b): return a or b")
    write_file("shop/sums.py", simple_total().replace("total", "amount"))
    expect run_command("update shop") == printed(expected)

    write_file("shop/sums.py", total.replace("total", "amount"))
    expect run_command("check shop").stdout.contains("amount scores 4, over its allowance of 3\n")
  })
}

test "update doesn't excuse an offender" with scenarios {
  with_baseline(() => {
    write_file("shop/cart.py", free_items() + tax)
    checked = run_command("check shop")
    expect run_command("update shop") == printed("{checked.stdout}No allowance changed.", 1)
    expect run_command("check shop") == checked
  })
}

test "update tightens the others while one function offends" with scenarios {
  with_baseline(() => {
    write_file("shop/cart.py", simple_total() + refunds())
    outcome = run_command("update shop")
    expect outcome.exit_code == 1 and outcome.stdout.ends_with("total in cart.py from 4 to 3\n")

    write_file("shop/cart.py", cart)
    expect run_command("check shop").stdout.contains("total scores 4, over its allowance of 3\n")
  })
}

test "the floor that init is given holds through an update, and the limit is 10" with scenarios {
  with_shop(() => {
    expect run_command("init shop --floor 2")
      == printed("Saved a baseline of 2 functions, with 0 above the limit of 10.")

    write_file("shop/cart.py", "def total(): pass\ndef tax(): return a and b or c")
    expect run_command("update shop") == printed(
      "0 offenders among 2 functions.\nUpdated the baseline:\n  lowered  total in cart.py from 4 to 2"
    )
  })
}

test "comments don't change the baseline" with scenarios {
  with_baseline(() => {
    saved = read_file(baseline_file)
    write_file("shop/cart.py", cart.replace("\n", "\n# if a or b:\n"))
    expect run_command("update shop").exit_code == 0 and read_file(baseline_file) == saved
  })
}

test "an overloaded function that's rewritten as a stub is removed keeps its allowance"
    with scenarios {
  expected = """
    0 offenders among 3 functions.
    Updated the baseline:
      lowered  f in a.py from 2 to 1
      dropped  f in a.py
    """

  stub = "@overload\ndef f(x: int): ...\n"
  before = "def f(x):\n    for one in x:\n        g(one)\n    while x:\n        del x[0]\n"
  with_baseline([("a.py", stub.repeat(3) + before)], () => {
    write_file("shop/a.py", stub.repeat(2) + "def f(x):\n    return x.value if x else None\n")
    expect run_command("update shop") == printed(expected)
  })
}

test "update reports a missing folder in the system's words" with scenarios {
  with_shop(() => {
    expect run_command("{each("update", "update --only cart.py")} nowhere")
      == refused("\"nowhere/complexity-baseline.json\": no such file or folder")
  })
}

test "whatever fails, an update leaves the old baseline or the new one" with scenarios {
  with_baseline(() => {
    write_file("shop/cart.py", simple_total() + tax)
    write_file("shop/more/till.py", "def pick(a, b): return a or b")
    check_all_or_nothing("update shop")
  })
}
