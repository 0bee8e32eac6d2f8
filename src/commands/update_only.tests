import server/scenarios {
  CommandResult, check_all_or_nothing, check_concurrent, read_file, run_command, write_file,
}
import ./shop {
  baseline_file, branching, cart, edit_baseline, free_items, label, postage, printed, refunds,
  refused, send, simple_postage, tax, total, with_baseline, with_offenders, with_shop,
}

// `total` is granted 4 to 5, and `postage` 5 to 7. It also has `tax`, and two files that are gone.
const team_baseline: [u8] = embed "../../test/team_baseline.json"

// Several people have changed the code since the last update.
fn with_team_changes(scene: fn()) {
  with_shop([("__init__.py", "")], () => {
    write_file(baseline_file, team_baseline)
    write_file("shop/cart.py", cart.replace("tax", "vat"))
    write_file("shop/draft.py", "def guess(a, b):\n    yield a if a > b else -b\n")
    write_file("shop/labels.py", label)
    write_file("shop/ship.py", simple_postage())
    scene()
  })
}

fn saved_changes(lines: [Text]) -> CommandResult {
  printed("0 offenders among 5 functions.\nUpdated the baseline:\n  {lines.join("\n  ")}")
}

test "update --only saves the named files' changes, and leaves the rest for later" with scenarios {
  with_team_changes(() => {
    expect run_command("update --only cart.py shop") == saved_changes([
      "lowered  total in cart.py from 5 to 4",
      "followed tax in cart.py to vat in cart.py",
    ])

    expect run_command("grants shop") == printed(
      "ship.py:1: postage is allowed 7\n  from 5 to 7: Lost parcels\n2 points granted to 1 function."
    )

    expect run_command("update --only fax.py --only labels.py --only fax.py shop")
      == saved_changes([
        "added    label in labels.py, with an allowance of 2",
        "dropped  send in fax.py",
      ])

    saved = read_file(baseline_file)
    expect run_command("update --only cart.py --only __init__.py shop")
      == printed("0 offenders among 5 functions.\nNo allowance changed.")
    expect read_file(baseline_file) == saved

    expect run_command("update shop") == saved_changes([
      "added    guess in draft.py, with an allowance of 1",
      "lowered  postage in ship.py from 7 to 3",
      "dropped  wire in telex.py",
    ])
  })
}

test "update --only names each unknown file once, and changes nothing" with scenarios {
  name = each("./cart.py", "lib", ".hidden.py", "legacy.py", "complexity-baseline.json")
  unknown = "isn't a file that `ratchet check` reads, or that the baseline has entries for"
  with_team_changes(() => {
    for file in ["lib/a.py", ".hidden.py", "legacy.py"] { write_file("shop/{file}", tax) }
    edit_baseline(`"exclude":[]`, `"exclude":["legacy.py"]`)
    saved = read_file(baseline_file)
    expect run_command("update --only cart.py --only kart.py shop") == refused("kart.py {unknown}")
    expect run_command("update --only kart.py --only {name} --only kart.py shop")
      == refused("kart.py {unknown}\nratchet: {name} {unknown}")
    expect read_file(baseline_file) == saved
  })
}

test "update --only drops the entries of a file that's now excluded" with scenarios {
  with_team_changes(() => {
    edit_baseline(`"exclude":[]`, `"exclude":["ship.py"]`)
    expect run_command("update --only ship.py shop") == printed(
      "0 offenders among 4 functions.\nUpdated the baseline:\n  dropped  postage in ship.py"
    )
  })
}

test "update --only reports the whole project's offenders" with scenarios {
  expected = """
    cart.py:1: total scores 5, over its allowance of 4
      line 3      +1  for (1)
      line 4      +4  if at depth 1 (2), 'or' (1), 'and' mixed into 'or' (1)

    1 offender among 2 functions.
    Updated the baseline:
      lowered  postage in post/ship.py from 7 to 4
    """

  with_baseline([("cart.py", total), ("post/ship.py", postage)], "--floor 4", () => {
    write_file("shop/cart.py", free_items())
    write_file("shop/post/ship.py", simple_postage())
    expect run_command("update --only post/ship.py shop") == printed(expected, 1)
  })
}

test "update --only follows a move if both ends are named, and leaves no grant for a copy"
    with scenarios {
  with_team_changes(() => {
    write_file("shop/ship.py", "")
    write_file("shop/post.py", postage)
    expect run_command("update --only ship.py --only post.py shop")
      == saved_changes(["followed postage in ship.py to postage in post.py"])

    write_file("shop/ship.py", postage)
    checked = run_command("check shop").stdout
    expect checked.starts_with(
      "ship.py:1: postage scores 7, over its allowance of 5 as a new function\n"
    )
    expect checked.ends_with("\n1 offender among 6 functions.\n")
  })
}

test "update --only doesn't save someone else's function that resembles mine" with scenarios {
  expected = """
    0 offenders among 2 functions.
    No allowance changed.
    Not saved: owner in cart.py may have moved to subject in mail.py. Name both files to save it.
    """

  owner = "def owner(cart):\n    return cart.owner\n"
  with_baseline([("cart.py", owner), ("mail.py", send)], () => {
    saved = read_file(baseline_file)
    write_file("shop/cart.py", "")
    write_file("shop/mail.py", "{send}\ndef subject(m):\n    return m.subject\n")
    expect run_command("update --only {each("cart.py", "mail.py")} shop") == printed(expected)
    expect read_file(baseline_file) == saved
  })
}

test "update --only lists a move that waits, and saves it once both files are named"
    with scenarios {
  waiting = """
    0 offenders among 2 functions.
    Updated the baseline:
      added    label in b.py, with an allowance of 2
    Not saved: route in a.py may have moved to route in b.py. Name both files to save it.
    """

  followed = """
    0 offenders among 2 functions.
    Updated the baseline:
      followed route in a.py to route in b.py
      lowered  route in b.py from 5 to 3
    """

  with_baseline([("a.py", branching("route", 5))], "--limit 2", () => {
    write_file("shop/a.py", "")
    write_file("shop/b.py", branching("route", 3) + label)
    expect run_command("update --only b.py shop") == printed(waiting)
    expect run_command("update --only b.py --only a.py shop") == printed(followed)
  })
}

test "update --only lists a twin that waits, and the move keeps its grant" with scenarios {
  ending = """
    1 offender among 6 functions.
    No allowance changed.
    Not saved: postage in ship.py may have moved to postage in post.py. Name both files to save it.
    Not saved: postage in post.py has a twin there that may have moved. Save that move first.

    """

  with_team_changes(() => {
    write_file("shop/ship.py", "")
    write_file("shop/post.py", postage.repeat(2))
    held = run_command("grants shop")
    outcome = run_command("update --only post.py shop")
    expect outcome.exit_code == 1 and outcome.stdout.ends_with(ending)
    expect run_command("grants shop") == held
  })
}

test "naming every file saves and prints what a plain update does" with scenarios {
  files = ["telex", "ship", "labels", "fax", "draft", "cart", "__init__"]
  with_team_changes(() => {
    plain = (run_command("update shop"), read_file(baseline_file))
    write_file(baseline_file, team_baseline)
    options = files.map(file => "--only {file}.py").join(" ")
    expect (run_command("update {options} shop"), read_file(baseline_file)) == plain
  })
}

test "no other command takes --only" with scenarios {
  command = each(
    "init",
    "check",
    "explain cart.py",
    "grant --at cart.py:1 --reason Why",
    "grants",
    "audit old.json",
  )

  with_shop(() => {
    outcome = run_command("{command} --only cart.py")
    expect outcome.exit_code == 2 and outcome.stdout == "" and outcome.stderr.contains("--only")
  })
}

test "whatever fails, update --only leaves the old baseline or the new one" with scenarios {
  with_offenders(() => check_all_or_nothing("update --only ship.py shop"))
}

test "updates of different files at once lose none of each other's work" with scenarios {
  other = each("update --only ship.py", "update", "grant --at cart.py:9 --reason Refunds")
  with_team_changes(() => {
    write_file("shop/cart.py", "{total}\n{refunds()}")
    check_concurrent("update --only cart.py shop", "{other} shop")
  })
}
