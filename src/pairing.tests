import ./samples { Body }
import ./syntax { Syntax }

type Few = u8 where it <= 2
type Version = u8 where it <= 8

// Each version differs from the last in another eighth of its sketch, so two that are four apart
// are 50% alike.
fn function(file: Str, name: Str, version: Version) -> Identity {
  var sketch = [u8(0); 96]
  for slot in 0..12 * Int(version) { sketch[slot] = 1 }
  Identity { file, name, shape: Shape { digest: [version; 8], sketch } }
}

fn ancestors(before: [Identity], after: [Identity]) -> List<Size?> { pair(before, after).ancestors }

test "a name in the same file comes before any resemblance" {
  expect ancestors([function("a", "f", 0)], [function("a", "g", 0), function("a", "f", 8)])
    == [none, 0]
}

test "functions of one name are told apart by their shapes" {
  before = [function("a", "f", 0), function("a", "f", 7)]
  expect ancestors(before, [function("a", "f", 8), function("a", "f", each(0, 1))]) == [1, 0]
}

fn stub(file: Str, name: Str) -> Identity { Identity { file, name, shape: Shape.of("") } }

test "a stub and a non-stub pair only when neither has another partner in that file" {
  (empty, was, now) = (stub("a", "f"), function("a", "f", 0), function("a", "f", 8))
  expect ancestors([empty, was], [now]) == [1]
  expect ancestors([was], [empty, now]) == [none, 0]
  expect ancestors([empty, empty, function("b", "f", 8)], [empty, now]) == [0, 1]
  expect ancestors([empty, was], [empty, empty, function("b", "f", 0)]) == [0, 1, none]
}

test "a renamed function has to be at least half alike" {
  file = each("a", "b")
  expect ancestors([function("a", "f", 0)], [function(file, "g", 4)]) == [0]
  expect ancestors([function("a", "f", 0)], [function(file, "g", 5)]) == [none]
}

test "a moved function that keeps its name needn't be alike at all" {
  expect ancestors([function("a", "f", 0)], [function("b", "f", each(4, 5, 8))]) == [0]
}

test "a name in another file comes after an exact structure, and before any other resemblance" {
  before = [function("a", "f", 0)]
  expect ancestors(before, [function("b", "f", 8), function("a", "g", 0)]) == [none, 0]
  expect ancestors(before, [function("b", "f", 8), function("a", "g", 1)]) == [0, none]
}

test "of two edited copies, the one with the old name inherits" {
  expect ancestors([function("a", "f", 0)], [function("b", "g", 1), function("b", "f", 2)])
    == [none, 0]
}

test "of two exact copies, only one inherits" {
  expect ancestors([function("a", "f", 0)], [function("b", "g", 0), function("b", "h", 0)])
    == [0, none]
}

data Drawn { file: Few, name: Few, version: Version, kind: Few }

fn Drawn.is_stub(self) -> Bool { @kind == 2 }

fn identities(drawn: [Drawn]) -> List<Identity> {
  drawn.map(one => {
    (file, name) = ("{one.file}.py", "f{one.name}")
    if one.is_stub() { stub(file, name) } else { function(file, name, one.version) }
  })
}

fn slow_percent(one: Shape, other: Shape) -> Int {
  var differing = 0
  for slot, byte in one.sketch {
    if byte != other.sketch[slot] { differing += 1 }
  }

  100 * (one.sketch.size - differing) / one.sketch.size
}

// Ranks every possible pair as README.md does, and takes them from the best down.
fn slow_ancestors(before: [Identity], after: [Identity]) -> List<Size?> {
  var ranked = List<(Int, Int, Size, Size)>()
  for old_at, was in before {
    for new_at, now in after {
      (file, name) = (was.file == now.file, was.name == now.name)
      (exact, percent) = (was.shape == now.shape, slow_percent(was.shape, now.shape))
      alike = percent >= 50
      kind = (was.shape == Shape.of("")) == (now.shape == Shape.of(""))
      reasons = [
        file and name and kind,
        file and name,
        name and exact,
        file and exact,
        exact,
        name,
        alike,
      ]
      if reasons.find(true) is some(rank) { ranked.push((rank, -percent, new_at, old_at)) }
    }
  }

  var found: List<Size?> = List.filled(after.size, none)
  for (_, _, new_at, old_at) in ranked.sorted() {
    if found[new_at] is none and not found.has(old_at) { found[new_at] = old_at }
  }

  found
}

test "pairing matches a slow model" (
  old_drawn: List<Drawn>,
  new_drawn: List<Drawn>,
  renames_all: Bool,
) {
  before = identities(old_drawn)
  var after = identities(new_drawn)
  if renames_all {
    for edit one in after { one.name += "_new" }
  }

  expect ancestors(before, after) == slow_ancestors(before, after)
}

// Three functions in nine versions each. The later a version is, the more has been added to it, so
// some are on each side of 50% alike.
fn real_shapes(seed: u16) -> List<List<Shape>> {
  List.filled_by(3, family => List.filled_by(9, version => {
    start = Body { seed: u32(Int(seed) + family), size: 12 }
    source = samples.edited(start, Body { seed: u32(Int(seed) + 3 + version), size: u8(version) })
    Shape.of(Syntax.outlines(source)[0].structure)
  }))
}

fn real_identities(drawn: [(Drawn, Few)], shapes: [List<Shape>], prefix: Str) -> List<Identity> {
  drawn.map(((one, family)) => Identity {
    file: "{one.file}.py",
    name: "{prefix}{one.name}",
    shape: if one.is_stub() { Shape.of("") } else { shapes[family][one.version] },
  })
}

test "pairing matches the slow model on the fingerprints of drawn Python" (
  seed: u16,
  old_drawn: List<(Drawn, Few)>,
  new_drawn: List<(Drawn, Few)>,
  renames_all: Bool,
) {
  shapes = real_shapes(seed)
  before = real_identities(old_drawn, shapes, "f")
  after = real_identities(new_drawn, shapes, if renames_all { "g" } else { "f" })
  expect ancestors(before, after) == slow_ancestors(before, after)
}

test "functions that are only moved or renamed all find their own structure" (
  changes: List<(Drawn, Bool, Bool)>,
) {
  before = identities(changes.map(change => change.0))
  var after = copy before
  for i, (_, is_moved, is_renamed) in changes {
    if is_moved { after[i].file = "new.py" }
    if is_renamed { after[i].name = "new" }
  }

  after.reverse()
  for i, ancestor in ancestors(before, after) {
    expect ancestor is some(at) and before[at].shape == after[i].shape
  }
}

test "unchanged code pairs each function with itself" (drawn: List<Drawn>) {
  for i, ancestor in ancestors(identities(drawn), identities(drawn)) { expect ancestor == i }
}
