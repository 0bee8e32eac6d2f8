// Small projects for other tests to judge. They have few names and structures, so that there are
// many twins, namesakes and ties.
import ./baseline { Baseline, Entry, Points, Policy }
import ./grants { Grant }
import ./pairing { Identity }
import ./ratchet { Function }
import ./shape { Shape }
import ./syntax { Mark }

// Functions of one family resemble each other, more so the closer their scores are.
pub fn function(
  name: Str,
  points: Size,
  line: u32 = 1,
  file: Str = "a.py",
  family: Str = "x",
) -> Function {
  Function {
    identity: Identity { file, name, shape: Shape.of("{family} ".repeat(20 + points)) },
    line,
    marks: List.filled(points, Mark { construct: :if_statement, line, nesting: 0 }),
  }
}

pub fn start(functions: [Function], limit: Points = 2, floor: Points = 0) -> Baseline {
  ratchet.first_baseline(Policy { limit, floor, exclude: [] }, functions)
}

// What each function is judged by.
pub fn allowances(baseline: Baseline, functions: [Function]) -> List<Int> {
  ratchet.review(baseline, functions).verdicts.map(verdict => Int(verdict.allowance))
}

// The entries that no function descends from. This checks `ratchet.unused_entries`, so it mustn't
// call it.
pub fn slow_unused(baseline: Baseline, functions: [Function]) -> List<Entry> {
  verdicts = ratchet.review(baseline, functions).verdicts
  var entries = List<Entry>()
  for at, entry in baseline.functions {
    if not verdicts.any(verdict => verdict.ancestor == at) { entries.push(entry) }
  }

  entries
}

fn numbered(file: u8, name: u8, family: u8, points: Size, line: u32 = 1) -> Function {
  function("f{name}", points, line, "{file}.py", "x{family}")
}

pub type Bit = u8 where it <= 1
pub type Score = u8 where it <= 6
pub type Family = u8 where it <= 2  // The last is that of stubs.
pub data Drawn { file: Bit, name: Bit, family: Family, points: Score }

fn Drawn.function(self, line: u32) -> Function {
  var drawn = numbered(@file, @name, @family, @points, line)
  if @family == 2 {
    drawn.identity.shape = Shape.of("")
    drawn.marks = []
  }

  drawn
}

pub fn code(drawn: [Drawn]) -> List<Function> {
  List
    .filled_by(drawn.size, i => drawn[i].function(u32(i + 1)))
    .sorted_by(one => one.identity.file[..])
}

// Wider ranges give more variety, and fewer ties. These functions come in any order.
pub type Few = u8 where it <= 2
pub type WideScore = u8 where it <= 12
pub data WideDrawn { file: Few, name: Few, family: Few, points: WideScore }

pub fn wide_code(drawn: [WideDrawn]) -> List<Function> {
  drawn.map(one => numbered(one.file, one.name, one.family, one.points))
}

// An entry that may have been edited by hand. A grant starts or ends at each of the `bounds`.
pub data DrawnEntry { function: Drawn, allowance: Score, bounds: [Score; 4] }

// No two of its grants have the same reason.
pub fn saved(drawn: [DrawnEntry], limit: Score) -> Baseline {
  var baseline = start([], limit)
  for at, one in drawn {
    bounds = one.bounds.sorted()
    var held = List<Grant>()
    for i in [0, 2] {
      if bounds[i] < bounds[i + 1] {
        held.push(Grant { start: bounds[i], end: bounds[i + 1], reason: "reason {at}.{i}" })
      }
    }

    entry = Entry.of(one.function.function(1).identity, one.allowance)
    baseline.functions.push(Entry { ..entry, grants: held })
  }

  baseline
}
