import server/scenarios {
  check_all_or_nothing, check_concurrent, read_file, run_command, write_file,
}
import ./shop {
  baseline_file, free_items, printed, refused, send, tax, total, with_baseline, with_shop,
}

test "a policy that makes no sense is refused" with scenarios {
  options = each("--limit=-1", "--floor 11", "--exclude [")
  with_shop(() => {
    expect run_command("init shop {options}").exit_code == 2 and read_file(baseline_file) is none
  })
}

test "hidden files, virtual environments and what's excluded aren't read" with scenarios {
  with_shop(() => {
    for name in [
      ".tox/a.py", "shop/.a.py", "env/pyvenv.cfg", "env/a.py", "shop/build/a.py", "shop/a_pb2.py",
      "a.txt",
    ] {
      write_file(name, "isn't Python")
    }

    expect run_command("init --exclude build/ --exclude *_pb2.py").exit_code == 0
    expect run_command("check") == printed("0 offenders among 2 functions.")
  })
}

test "init won't replace a baseline" with scenarios {
  with_baseline(() => {
    write_file("shop/cart.py", free_items() + tax)
    expect run_command("init shop")
      == refused("{baseline_file} exists, and replacing it could raise its allowances")
    expect run_command("check shop").exit_code == 1
  })
}

test "a first baseline stays as it is through a second init, two checks and an update that fails"
    with scenarios {
  offenders = """
    billing.py:1: amount scores 5, over its allowance of 4, inherited from total in cart.py
      line 3      +1  for (1)
      line 4      +4  if at depth 1 (2), 'or' (1), 'and' mixed into 'or' (1)

    route.py:1: route scores 4, over its allowance of 3 as a new function
      line 2      +1  if (1)
      line 3      +1  if (1)
      line 4      +1  if (1)
      line 5      +1  if (1)

    2 offenders among 3 functions.
    """

  with_shop([("cart.py", total), ("mail.py", send)], () => {
    write_file("shop/env/pyvenv.cfg", "")
    for folder in ["build", ".tox", "env"] { write_file("shop/{folder}/a.py", "def f(:\n") }
    expect run_command("init shop --limit 3 --floor 1 --exclude build/")
      == printed("Saved a baseline of 2 functions, with 1 above the limit of 3.")
    saved = read_file(baseline_file)

    expect run_command("init shop --limit 20 --exclude build/")
      == refused("{baseline_file} exists, and replacing it could raise its allowances")

    write_file("shop/cart.py", "")
    write_file("shop/billing.py", "# if a or b:\n{total.replace("total", "amount")}")
    write_file("shop/mail.py", send.replace("post(m)", "post(m or blank)"))
    expect run_command("check shop") == printed("0 offenders among 2 functions.")

    write_file("shop/billing.py", "\ndef amount(:\n")
    expect run_command("update shop") == refused("billing.py:2: invalid syntax")

    write_file("shop/billing.py", free_items().replace("total", "amount"))
    write_file("shop/route.py", "def route(x):\n{"    if x: g(x)\n".repeat(4)}")
    expect run_command("check shop") == printed(offenders, 1)
    expect read_file(baseline_file) == saved
  })
}

test "whatever fails, init leaves a whole baseline or none" with scenarios {
  with_shop(() => check_all_or_nothing("init shop"))
}

test "of two inits at once, only one saves" with scenarios {
  with_shop(() => check_concurrent("init shop --floor 9", "init shop"))
}
