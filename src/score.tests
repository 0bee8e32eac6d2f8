import ./samples { Comment, Piece }
import ./syntax { Syntax }

fn marks_of(source: Str) -> List<Mark> { Syntax.outlines(source)[0].marks }

test "a score is what the table in README.md says" (pieces: List<Piece>) {
  sample = samples.function("f", pieces)
  expect total(marks_of(sample.source)) == sample.score
}

test "comments never affect a score" (pieces: List<Piece>, comments: List<Comment>) {
  sample = samples.function("f", pieces)
  expect total(marks_of(samples.with_comments(sample.source, comments))) == sample.score
}

test "an account has one item for each line that costs something" {
  items = itemize(marks_of("def f():\n for a in b:\n  g()\n  if a and b or c: pass"))
  expect items.map(item => (Int(item.line), item.points)) == [(2, 1), (4, 4)]
}
