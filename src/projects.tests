// Small projects for other tests to judge. They have few names and structures, so that there are
// many twins, namesakes and ties.
import ./baseline { Baseline, Entry, Points, Policy }
import ./grants { Grant }
import ./pairing { Identity }
import ./ratchet { Function }
import ./shape { Shape }
import ./syntax { Mark }

// Functions of one family resemble each other, more so the closer their scores are.
pub fn function(
  name: Str,
  points: Size,
  line: u32 = 1,
  file: Str = "a.py",
  family: Str = "x",
) -> Function {
  Function {
    identity: Identity { file, name, shape: Shape.of("{family} ".repeat(20 + points)) },
    line,
    marks: List.filled(points, Mark { construct: :if_statement, line, nesting: 0 }),
  }
}

pub fn start(functions: [Function], limit: Points = 2) -> Baseline {
  ratchet.first_baseline(Policy { limit, floor: 0, exclude: [] }, functions)
}

pub type Bit = u8 where it <= 1
pub type Score = u8 where it <= 6
pub type Family = u8 where it <= 2  // The last is that of stubs.
pub data Drawn { file: Bit, name: Bit, family: Family, points: Score }

fn Drawn.function(self, line: u32) -> Function {
  if @family == 2 {
    return Function {
      identity: Identity { file: "{@file}.py", name: "f{@name}", shape: Shape.of("") },
      line,
      marks: [],
    }
  }

  function("f{@name}", @points, line, "{@file}.py", "x{@family}")
}

pub fn code(drawn: [Drawn]) -> List<Function> {
  List
    .filled_by(drawn.size, i => drawn[i].function(u32(i + 1)))
    .sorted_by(one => one.identity.file[..])
}

// An entry that may have been edited by hand. A grant starts or ends at each of the `bounds`.
pub data DrawnEntry { function: Drawn, allowance: Score, bounds: [Score; 4] }

// No two of its grants have the same reason.
pub fn saved(drawn: [DrawnEntry], limit: Score) -> Baseline {
  var baseline = start([], limit)
  for at, one in drawn {
    bounds = one.bounds.sorted()
    var held = List<Grant>()
    for i in [0, 2] {
      if bounds[i] < bounds[i + 1] {
        held.push(Grant { start: bounds[i], end: bounds[i + 1], reason: "reason {at}.{i}" })
      }
    }

    entry = Entry.of(one.function.function(1).identity, one.allowance)
    baseline.functions.push(Entry { ..entry, grants: held })
  }

  baseline
}
