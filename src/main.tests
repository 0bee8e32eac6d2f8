// What several commands have in common. The tests of each one by itself are in commands/.
import server/scenarios { check_concurrent, main_host, read_file, run_command, write_file }
import ./commands/shop {
  baseline_file, free_items, refused, saved_baseline, simple_total, tax, total, with_baseline,
  with_offenders, with_shop,
}

const judging_commands: List<Text> = [
  "check shop",
  "update shop",
  "update --only cart.py shop",
  "grant --at cart.py:1 --reason Why shop",
  "grants shop",
  "audit {baseline_file} shop",
]

test "without FOLDER, a command works on the current folder" with scenarios {
  saved_here = "complexity-baseline.json"
  with_shop([], () => {
    for (command, source) in [
      ("init --exclude shop/", total),
      ("check", free_items()),
      ("grant --at cart.py:1 --reason Why", free_items()),
      ("grants", free_items()),
      ("audit old.json", free_items()),
      ("update --only cart.py", total),
      ("update", simple_total()),
    ] {
      for file in ["cart.py", "shop/cart.py"] { write_file(file, source) }
      outcome = run_command(command)
      expect outcome.stderr == "" and outcome == run_command("{command} shop")
      expect read_file(saved_here) == saved_baseline()
      if command.starts_with("init") { write_file("old.json", saved_baseline()) }
    }
  })
}

test "every file that doesn't parse is named, and nothing is saved" with scenarios {
  with_baseline(() => {
    saved = read_file(baseline_file)
    write_file("shop/cart.py", "def f(:")
    write_file("shop/till.py", "\ndef f(:")
    expect run_command(each(judging_commands))
      == refused("cart.py:1: invalid syntax\nratchet: till.py:2: invalid syntax")
    expect read_file(baseline_file) == saved
    expect run_command("init").exit_code == 2 and read_file("complexity-baseline.json") is none
  })
}

test "a file or a folder that can't be read stops the run, and nothing is saved" with scenarios {
  // This disk won't list a folder if it denies something in it.
  (denied, named) = each(("shop/more/till.py", "shop/more"), ("shop/more", "shop"))
  with_baseline(() => {
    saved = read_file(baseline_file)
    write_file("shop/cart.py", simple_total() + tax)
    write_file("shop/more/till.py", "def pick(a, b): return a or b")
    main_host().edit_disk(disk => disk.denied = [denied])

    expect run_command(each(judging_commands)) == refused("\"{named}\": access is denied")
    expect run_command("init").exit_code == 2
    expect read_file(baseline_file) == saved and read_file("complexity-baseline.json") is none
  })
}

test "a missing or damaged baseline isn't taken for an empty one" with scenarios {
  command = each(judging_commands)
  advice = if command.starts_with("audit") {
    "OLD has to be a copy of an earlier baseline"
  } else {
    "`ratchet init` makes the first one"
  }

  with_shop(() => {
    expect run_command(command) == refused("{baseline_file} is missing, and {advice}")
    write_file(baseline_file, "<<<<<<< HEAD")
    outcome = run_command(command)
    expect outcome.exit_code == 2 and outcome.stderr.contains("is damaged")
    expect read_file(baseline_file) == "<<<<<<< HEAD"
  })
}

test "a command only advises init if init makes what's missing" with scenarios {
  command = each(judging_commands + ["audit nope.json shop"])
  with_shop(() => {
    if not run_command(command).stderr.contains("`ratchet init`") { return }
    expect run_command("init shop").exit_code == 0
    expect not run_command(command).stderr.contains("is missing")
  })
}

test "grant, grants and audit fail as check does if the folder is missing" with scenarios {
  command = each("grant --at cart.py:1 --reason Why", "grants", "audit old.json")
  with_offenders(() => {
    expect run_command("{command} nowhere") == run_command("check nowhere")
  })
}

test "of several things that are wrong, a command reports the one that it meets first"
    with scenarios {
  (only, at) = ("update --only kart.py shop", "grant --at kart.py:1 --reason Why shop")
  with_baseline(() => {
    write_file("shop/till.py", "def f(:")
    expect run_command(only).stderr.starts_with("ratchet: kart.py isn't a file that")
    expect run_command(at) == refused("till.py:1: invalid syntax")

    write_file("shop/more/fax.py", "")
    main_host().edit_disk(disk => disk.denied = ["shop/more/fax.py"])
    for command in [only, at] {
      expect run_command(command) == refused("\"shop/more\": access is denied")
    }

    write_file(baseline_file, "<<<<<<< HEAD")
    for command in [only, at] {
      expect run_command(command).stderr.starts_with("ratchet: {baseline_file} is damaged")
    }
  })
}

test "two commands at once act as if one ran after the other" with scenarios {
  (first, second) =
    each(("update", "update"), ("update", "check"), ("check", "update"), ("init", "update"))
  with_baseline(() => {
    write_file("shop/cart.py", simple_total() + tax)
    check_concurrent("{first} shop", "{second} shop")
  })
}
