import ./samples { Body, Comment }
import ./syntax { Syntax }

fn shapes_of(source: Str) -> List<Shape> {
  Syntax.outlines(source).map(outline => Shape.of(outline.structure))
}

fn shape_of(source: Str) -> Shape { shapes_of(source)[0] }

test "names, literals, docstrings and surroundings aren't part of a shape" {
  expect shape_of("def f(a):\n if a > 1: return g(a.x)")
    == shape_of("class C:\n @cached\n def h(self, b):\n  'Doc'\n  if b > 2:\n   return k(b.y)")
}

test "comments aren't part of a shape" (body: Body, comments: List<Comment>) {
  source = samples.function("f", body).source
  expect shapes_of(samples.with_comments(source, comments)) == shapes_of(source)
}

test "indenting a statement changes the digest" {
  expect shape_of("def f():\n if a:\n  g()\n g()").digest
    != shape_of("def f():\n if a:\n  g()\n  g()").digest
}

test "likeness follows the share of phrases in common" {
  shared_words = each(0, 50, 100, 150, 200)
  one = List.filled_by(200, i => "a{i}").join(" ")
  other = List.filled_by(200, i => if i < shared_words { "a{i}" } else { "b{i}" }).join(" ")
  exact = 100 * shared_words / (400 - shared_words)

  // That's twice the standard error of a sketch of this size.
  expect (Shape.of(one).percent_alike(Shape.of(other)) - exact).abs() <= 10
}

test "repeating a statement many times makes another shape" {
  expect Shape.of("a b c ".repeat(2)).percent_alike(Shape.of("a b c ".repeat(40))) < 20
}
