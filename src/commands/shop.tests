// The project that the tests of the commands start from, at each stage of its life. Those tests run
// the real main, and the real Python, on a simulated machine.
import server/scenarios { CommandResult, read_file, remove_file, run_command, write_file }
import ../main

// This scores 4.
pub const total = """
  def total(items, member):
      result = 0
      for item in items:
          if item.on_sale and member:
              continue
          result += item.price * item.count
      return round(result, 2)

  """

pub fn simple_total() -> Text { total.replace(" and member", "") }

pub fn free_items() -> Text { total.replace("member:", "member or item.free:") }

pub fn gift_cards(condition: Str = "member and member.card") -> Text {
  free_items()
    .replace("    return", "    if {condition}:\n        result -= member.card\n    return")
}

// This scores 1.
pub const tax = "def tax(price, exempt):\n    if exempt:\n        return 0\n    return price / 5\n"

pub fn refunds() -> Text { tax.replace("exempt:", "exempt or price < 0:") }

// This scores 7.
pub const postage = """
  def postage(parcel):
      while parcel.next:
          try:
              parcel = parcel.next.load()
          except KeyError:
              if parcel.lost or parcel.late:
                  raise

  """

pub fn simple_postage() -> Text {
  postage.replace("if parcel.lost or parcel.late:\n                ", "")
}

// This scores 0.
pub const clear = "def clear(items):\n    del items[:]\n"

pub const send = "def send(m):\n    post(m)\n"

pub const label = "def label(names):\n    return [name.title() for name in names if name]\n"

// A function that scores this much.
pub fn branching(name: Str, points: Size) -> Text {
  "def {name}(x):\n{"    if x == 0:\n        g(x)\n".repeat(points)}    return x\n"
}

pub const cart = "{total}\n{tax}"

const first_code: List<(Text, Text)> = [("cart.py", cart)]

pub const baseline_file = "shop/complexity-baseline.json"

pub fn saved_baseline() -> Text { read_file(baseline_file) else panic("there's a baseline") }

pub fn edit_baseline(before: Str, after: Str) {
  saved = saved_baseline()
  expect saved.contains(before)
  write_file(baseline_file, saved.replace(before, after))
}

// Saves a first baseline, in place of any that's there.
pub fn init_afresh(options: Str = "") {
  remove_file(baseline_file)
  expect run_command("init shop {options}").exit_code == 0
}

// Starts a machine with these files in shop/, and no baseline.
pub fn with_shop(code: [(Text, Text)] = first_code, scene: fn()) {
  scenarios.run(main.main, autostart: false, () => {
    for (name, source) in code { write_file("shop/{name}", source) }
    scene()
  })
}

// Saves the first baseline, with a copy in old.json.
pub fn with_baseline(code: [(Text, Text)] = first_code, options: Str = "--limit 5", scene: fn()) {
  with_shop(code, () => {
    init_afresh(options)
    write_file("old.json", saved_baseline())
    scene()
  })
}

// Then `total` and `tax` rise by 1, and `postage` is new. All three offend.
pub fn with_offenders(scene: fn()) {
  with_baseline(() => {
    write_file("shop/cart.py", "{free_items()}\n{refunds()}")
    write_file("shop/ship.py", postage)
    scene()
  })
}

// Grants `total` 4 to 5 and then 5 to 7, and `postage` 5 to 7. `tax` still offends.
pub fn with_grants(scene: fn()) {
  with_offenders(() => {
    places = "--at ship.py:1 --at cart.py:1 --at ship.py:1"
    expect run_command("grant {places} --reason 'Free items' shop") == printed(
      "cart.py:1: total is allowed 5, up from 4\nship.py:1: postage is allowed 7, up from 5"
    )

    write_file("shop/cart.py", "{gift_cards()}\n{refunds()}")
    expect run_command("grant --at cart.py:1 --reason 'Gift cards' shop")
      == printed("cart.py:1: total is allowed 7, up from 5")
    scene()
  })
}

pub fn printed(lines: Str, exit_code: u8 = 0) -> CommandResult {
  CommandResult { exit_code, stdout: "{lines}\n" }
}

pub fn refused(message: Str) -> CommandResult {
  CommandResult { exit_code: 2, stderr: "ratchet: {message}\n" }
}
