import server/scenarios { read_file, remove_file, run_command, write_file }
import ./shop {
  baseline_file, branching, edit_baseline, free_items, init_afresh, label, postage, printed,
  refused, saved_baseline, send, tax, with_baseline, with_grants, with_offenders,
}

test "audit passes rises that grants explain, even if there are offenders" with scenarios {
  expected = """
    cart.py:1: total is allowed 7, up from 4
      from 4 to 5: Free items
      from 5 to 7: Gift cards
    ship.py:1: postage is allowed 7, up from 5
      from 5 to 7: Free items
    2 rises, 0 unexplained.
    """

  with_grants(() => {
    expect run_command("audit old.json shop") == printed(expected)
    expect run_command("audit {baseline_file} shop") == printed("0 rises, 0 unexplained.")
  })
}

test "audit shows a rise by hand with the grants that end above the old allowance" with scenarios {
  expected = """
    cart.py:1: total is allowed 8, up from 5, unexplained
      from 5 to 7: Gift cards
    1 rise, 1 unexplained.
    """

  with_grants(() => {
    earlier = saved_baseline().replace(`"total","allowance":7`, `"total","allowance":5`)
    write_file("old.json", earlier)
    edit_baseline(`"total","allowance":7`, `"total","allowance":8`)
    files = (read_file("old.json"), read_file(baseline_file))
    expect run_command("audit old.json shop") == printed(expected, 1)
    expect (read_file("old.json"), read_file(baseline_file)) == files
  })
}

test "audit catches a baseline that was made afresh, with a looser policy" with scenarios {
  expected = """
    limit raised from 5 to 6
    floor raised from 0 to 1
    now excluded: legacy/
    billing.py:1: amount is allowed 5, up from 4, unexplained
    4 rises, 4 unexplained.
    """

  with_baseline(() => {
    remove_file("shop/cart.py")
    write_file("shop/billing.py", "{free_items().replace("total", "amount")}\n{tax}")
    write_file("shop/legacy/old.py", postage)
    init_afresh("--limit 6 --floor 1 --exclude legacy/")
    expect run_command("audit old.json shop") == printed(expected, 1)
  })
}

test "audit catches an allowance that's kept for later, until update drops it" with scenarios {
  with_baseline([("b.py", send)], "--limit 10", () => {
    write_file("shop/b.py", send + branching("big", 30))
    init_afresh()
    write_file("shop/b.py", send)
    expect run_command("audit old.json shop")
      == printed("unused entry: big in b.py is allowed 30, unexplained\n1 rise, 1 unexplained.", 1)

    expect run_command("update shop").exit_code == 0
    expect run_command("audit old.json shop") == printed("0 rises, 0 unexplained.")
  })
}

test "audit lists the unused entries that OLD doesn't excuse, after the functions" with scenarios {
  expected = """
    mail.py:1: send is allowed 1, up from 0, unexplained
    unused entry: big in b.py is allowed 30, unexplained
    unused entry: twice in d.py is allowed 11, unexplained
    3 rises, 3 unexplained.
    """

  earlier: List<(Text, Text)> = [
    ("c.py", branching("gone", 14)),
    ("d.py", branching("twice", 12)),
    ("mail.py", send),
  ]

  with_baseline(earlier, "--limit 10", () => {
    write_file("shop/b.py", branching("big", 30) + branching("fair", 10))
    write_file("shop/c.py", branching("gone", 13))
    write_file("shop/d.py", branching("twice", 11) + branching("twice", 12))
    write_file("shop/mail.py", branching("send", 1))
    init_afresh()

    for name in ["b.py", "c.py", "d.py"] { remove_file("shop/{name}") }
    write_file("shop/mail.py", send)
    expect run_command("audit old.json shop") == printed(expected, 1)
  })
}

test "an unused entry of OLD that's too low for the highest namesake excuses no lower one"
    with scenarios {
  expected = """
    unused entry: big in b.py is allowed 11, unexplained
    unused entry: big in b.py is allowed 30, unexplained
    2 rises, 2 unexplained.
    """

  with_baseline([("b.py", branching("big", 12)), ("mail.py", send)], "--limit 10", () => {
    write_file("shop/b.py", branching("big", 11) + branching("big", 30))
    init_afresh()
    write_file("shop/b.py", "")
    expect run_command("audit old.json shop") == printed(expected, 1)
  })
}

test "audit lists a file that's now in a virtual environment, after the exclusions" with scenarios {
  expected = """
    now excluded: legacy/
    now skipped: p/a.py
    2 rises, 2 unexplained.
    """

  earlier: List<(Text, Text)> = [
    ("legacy/old.py", label),
    ("mail.py", send),
    ("p/a.py", branching("f", 1) + branching("h", 2)),
    ("p/gone.py", branching("gone", 3)),
  ]

  with_baseline(earlier, () => {
    edit_baseline(`"exclude":[]`, `"exclude":["legacy/"]`)
    remove_file("shop/p/gone.py")
    write_file("shop/p/a.py", branching("f", 30) + branching("h", 2))
    write_file("shop/p/vendored.py", branching("other", 1))
    write_file("shop/p/pyvenv.cfg", "")
    expect run_command("audit old.json shop") == printed(expected, 1)
  })
}

test "audit passes deleted code, and a virtual environment that was never read" with scenarios {
  with_baseline([("b.py", branching("big", 30)), ("mail.py", send)], () => {
    remove_file("shop/b.py")
    write_file("shop/env/pyvenv.cfg", "")
    write_file("shop/env/vendored.py", label)
    expect run_command("audit old.json shop") == printed("0 rises, 0 unexplained.")
  })
}

test "audit refuses an old baseline that's missing or damaged" with scenarios {
  with_offenders(() => {
    expect run_command("audit nope.json shop")
      == refused("nope.json is missing, and OLD has to be a copy of an earlier baseline")
    write_file("old.json", each("", "<<<<<<< HEAD"))
    outcome = run_command("audit old.json shop")
    expect outcome.exit_code == 2 and outcome.stderr.starts_with("ratchet: old.json is damaged")
  })
}

test "audit refuses a missing baseline, though the old one is there" with scenarios {
  with_offenders(() => {
    remove_file(baseline_file)
    expect run_command("audit old.json shop")
      == refused("{baseline_file} is missing, and `ratchet init` makes the first one")
  })
}
