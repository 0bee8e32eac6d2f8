import server/scenarios { run_command, write_file }
import ./shop { clear, free_items, printed, refused, with_shop }

test "explain accounts for every function in a file" with scenarios {
  expected = """
    shop/cart.py:1: total scores 5
      line 3      +1  for (1)
      line 4      +4  if at depth 1 (2), 'or' (1), 'and' mixed into 'or' (1)
    shop/cart.py:9: clear scores 0
    """

  with_shop([("cart.py", "{free_items()}\n{clear}")], () => {
    expect run_command("explain shop/cart.py") == printed(expected)
  })
}

test "explain gives an inner function an account of its own" with scenarios {
  source = """
    class Orders:
        def ship(self, rows):
            # if this and that
            def key(row):
                return row.rank if row else 0
            for row in rows:
                try:
                    send(row)
                except KeyError:
                    if row.late or row.lost and row.paid:
                        raise
                    elif row.held:
                        continue
            else:
                return [key(r) for r in rows if r]
    """

  expected = """
    orders.py:2: Orders.ship scores 13
      line 6      +1  for (1)
      line 9      +2  except at depth 1 (2)
      line 10     +5  if at depth 2 (3), 'or' (1), 'and' mixed into 'or' (1)
      line 12     +1  elif (1)
      line 14     +1  else (1)
      line 15     +3  comprehension at depth 1 (2), comprehension filter (1)
    orders.py:4: Orders.ship.key scores 1
      line 5      +1  conditional expression (1)
    """

  with_shop(() => {
    write_file("orders.py", source)
    expect run_command("explain orders.py") == printed(expected)
  })
}

test "explain says why it can't read a file" with scenarios {
  with_shop(() => {
    write_file("bad.py", "\ndef f(:")
    expect run_command("explain bad.py") == refused("bad.py:2: invalid syntax")
    expect run_command("explain x.py") == refused("\"x.py\": no such file or folder")
  })
}
