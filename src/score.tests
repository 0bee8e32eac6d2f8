import ./samples { Body, Charge, Comment, Margin }
import ./syntax { Syntax }

fn marks_of(source: Str) -> List<Mark> { Syntax.outlines(source)[0].marks }

test "each function pays what the tables in README.md say, on the right lines" (body: Body) {
  sample = samples.function("f", body)
  found = Syntax.outlines(sample.source)
  expect found.map(outline => outline.name) == sample.accounts.map(account => account.name)
  for i, account in sample.accounts {
    charges = found[i].marks.map(mark => Charge { line: mark.line, points: points(mark) })
    expect samples.sorted(charges) == samples.sorted(account.charges)
    expect found[i].marks.map(mark => mark.line).is_sorted()
    expect found[i].line == account.line and total(found[i].marks) == account.score()
  }
}

test "comments never affect a score" (body: Body, comments: List<Comment>) {
  sample = samples.function("f", body)
  found = Syntax.outlines(samples.with_comments(sample.source, comments))
  expect found.map(outline => total(outline.marks))
    == sample.accounts.map(account => account.score())
}

test "the column that a line starts in never affects a score" (body: Body, margins: List<Margin>) {
  sample = samples.function("f", body)
  found = Syntax.outlines(samples.with_margins(sample.source, margins))
  expect found.map(outline => total(outline.marks))
    == sample.accounts.map(account => account.score())
}

// Python allows 100 levels of indentation, which drawn functions don't come near.
test "every level of a very deep function is paid for" {
  blocks = ["if a:", "for a in b:", "while a:"]
  body = List.filled_by(90, depth => "{" ".repeat(depth + 1)}{blocks[depth % 3]}\n").join("")
  expect total(marks_of("def f():\n{body}{" ".repeat(91)}pass")) == 90 * 91 / 2
}

test "an account has one item for each line that costs something" {
  items = itemize(marks_of("def f():\n for a in b:\n  g()\n  if a and b or c: pass"))
  expect items.map(item => (Int(item.line), item.points)) == [(2, 1), (4, 4)]
}
