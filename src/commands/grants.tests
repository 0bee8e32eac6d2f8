import server/scenarios { read_file, run_command, write_file }
import ./shop {
  baseline_file, edit_baseline, gift_cards, postage, printed, simple_postage, tax, with_grants,
  with_offenders,
}

test "grants lists each holder's grants, oldest first" with scenarios {
  expected = """
    cart.py:1: total is allowed 7
      from 4 to 5: Free items
      from 5 to 7: Gift cards
    ship.py:1: postage is allowed 7
      from 5 to 7: Free items
    5 points granted to 2 functions.
    """

  with_offenders(() => {
    expect run_command("grants shop") == printed("0 points granted to 0 functions.")
  })

  with_grants(() => { expect run_command("grants shop") == printed(expected) })
}

test "grants follow a function, aren't copied, and stay paid back" with scenarios {
  updated = """
    0 offenders among 3 functions.
    Updated the baseline:
      followed total in cart.py to amount in billing.py
      lowered  amount in billing.py from 7 to 6
      lowered  postage in ship.py from 7 to 3
    """

  listed = """
    billing.py:1: amount is allowed 6
      from 4 to 5: Free items
      from 5 to 6: Gift cards
    2 points granted to 1 function.
    """

  amount = gift_cards("member.card").replace("total", "amount")
  with_grants(() => {
    write_file("shop/billing.py", amount)
    write_file("shop/cart.py", tax)
    write_file("shop/ship.py", simple_postage())
    expect run_command("update shop") == printed(updated)

    write_file("shop/archive.py", amount)
    write_file("shop/ship.py", postage)
    expect run_command("grants shop") == printed(listed)
  })
}

test "points that are paid back by hand aren't listed, and a saved payment is final"
    with scenarios {
  left = "\n  from 4 to 5: Free items\n1 point granted to 1 function."
  with_grants(() => {
    edit_baseline(`"allowance":7`, `"allowance":5`)
    saved = read_file(baseline_file)
    expect run_command("grants shop") == printed("cart.py:1: total is allowed 5{left}")
    expect read_file(baseline_file) == saved

    _ = run_command(each("update shop", "grant --at cart.py:11 --reason Refunds shop"))
    write_file("shop/cart.py", gift_cards())
    edit_baseline(`"allowance":5`, `"allowance":7`)
    expect run_command("grants shop") == printed("cart.py:1: total is allowed 7{left}")
  })
}
