import ./baseline { Policy }
import ./pairing { Identity }
import ./samples { Body, Charge }
import ./shape { Shape }
import ./syntax { Syntax }

fn function_with(marks: [Mark]) -> Function {
  Function { identity: Identity { file: "a.py", name: "f", shape: Shape.of("") }, line: 1, marks }
}

fn number_between(text: Str, before: Str, after: Str) -> Int {
  rest = text.cut_text(before).1 else panic("a number is missing")
  rest.cut_text(after).0.trim().to_int() else panic("a number is garbled")
}

// Reads an explanation as a person would, and returns the points in brackets with their lines. It
// checks on the way that those add up to each line's points, and the lines to the heading's score.
fn printed_charges(text: Str) -> List<Charge> {
  lines = text.lines()
  var charges = List<Charge>(), sum = 0
  for row in lines[1..] {
    (line, points) = (number_between(row, "  line ", "+"), number_between(row, "+", " "))
    reasons = row.split(',').map(reason => number_between(reason, "(", ")"))
    expect reasons.sum() == points
    charges.extend(reasons.map(reason => Charge { line, points: reason }))
    sum += points
  }

  expect lines[0] == "a.py:1: f scores {sum}"
  charges
}

test "the printed points add up to the printed score, for any marks" (marks: List<Mark>) {
  expect printed_charges(explanation(function_with(marks)))
    == marks.map(mark => Charge { line: mark.line, points: score.points(mark) })
}

test "the printed points are those of the tables in README.md" (body: Body) {
  sample = samples.function("f", body)
  for i, outline in Syntax.outlines(sample.source) {
    expect samples.sorted(printed_charges(explanation(function_with(outline.marks))))
      == samples.sorted(sample.accounts[i].charges)
  }
}

test "an offender has the same account as its explanation" (marks: List<Mark>, first: Mark) {
  function = function_with([first] + marks)
  empty = Baseline { policy: Policy { limit: 0, floor: 0, exclude: [] }, functions: [] }
  printed = offenders(empty, ratchet.review(empty, [function]))
  expect printed.replace(", over its allowance of 0 as a new function", "")
    == "{explanation(function)}\n1 offender among 1 function.\n"
}

test "every construct is called by its name" {
  source = """
    def f():
      if a and (b or c): pass
      elif a or b and c: pass
      else:
        while a: x = [a if b else c for a in b if a]
      for a in b:
        try: pass
        except E: pass
      match a:
        case 1 if b: pass
    """

  expect explanation(function_with(Syntax.outlines(source)[0].marks)) == """
    a.py:1: f scores 22
      line 2      +3  if (1), 'and' (1), 'or' mixed into 'and' (1)
      line 3      +3  elif (1), 'or' (1), 'and' mixed into 'or' (1)
      line 4      +1  else (1)
      line 5     +10  while at depth 1 (2), comprehension at depth 2 (3), comprehension filter (1), conditional expression at depth 3 (4)
      line 6      +1  for (1)
      line 8      +2  except at depth 1 (2)
      line 9      +1  match (1)
      line 10     +1  case guard (1)

    """
}

test "any grants can be listed, and a reason can't drive the terminal" {
  (function, most) = (function_with([]), Int.max_value())
  entry = Entry.of(function.identity, most, [Grant { start: 0, end: most, reason: "a\u{1b}b" }])
  baseline = Baseline {
    policy: Policy { limit: 0, floor: 0, exclude: [] },
    functions: [entry, entry],
  }

  holder = "a.py:1: f is allowed {most}\n  from 0 to {most}: a\u{fffd}b\n"
  expect grant_holders(ratchet.review(baseline, [function, function]))
    == "{holder}{holder}18,446,744,073,709,551,614 points granted to 2 functions.\n"
}
