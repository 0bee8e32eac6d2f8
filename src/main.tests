// These tests run the real main, and the real Python, on a simulated machine.
import server/scenarios { CommandResult, run_command, write_file }

const cart = """
  def total(items, member):
      result = 0
      for item in items:
          if item.on_sale and member or item.free:
              continue
          result += item.price * item.count
      log.info("total %s", result)
      return round(result, 2)

  def clear(items):
      del items[:]
  """

fn with_tool(scene: fn()) {
  scenarios.run(main, autostart: false, files: [("shop/cart.py", cart)], scene)
}

fn printed(lines: Str, exit_code: u8 = 0) -> CommandResult {
  CommandResult { exit_code, stdout: "{lines}\n" }
}

fn refused(message: Str) -> CommandResult {
  CommandResult { exit_code: 2, stderr: "ratchet: {message}\n" }
}

test "explain accounts for every function in a file" with scenarios {
  expected = """
    shop/cart.py:1: total scores 5
      line 3      +1  for (1)
      line 4      +4  if at depth 1 (2), 'or' (1), 'and' mixed into 'or' (1)
    shop/cart.py:10: clear scores 0
    """

  with_tool(() => {
    expect run_command("explain shop/cart.py") == printed(expected)
  })
}

test "explain says why it can't read a file" with scenarios {
  with_tool(() => {
    write_file("bad.py", "\ndef f(:")
    expect run_command("explain bad.py") == refused("bad.py:2: invalid syntax")
    expect run_command("explain x.py") == refused("\"x.py\": no such file or folder")
  })
}
