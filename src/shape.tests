import codec
import ./samples { Body, Comment }
import ./score
import ./syntax { Syntax }

fn shapes_of(source: Str) -> List<Shape> {
  Syntax.outlines(source).map(outline => Shape.of(outline.structure))
}

fn shape_of(source: Str) -> Shape { shapes_of(source)[0] }

test "names, literals, docstrings and surroundings aren't part of a shape" {
  expect shape_of("def f(a):\n if a > 1: return g(a.x)")
    == shape_of("class C:\n @cached\n def h(self, b):\n  'Doc'\n  if b > 2:\n   return k(b.y)")
}

test "comments aren't part of a shape" (body: Body, comments: List<Comment>) {
  source = samples.function("f", body).source
  expect shapes_of(samples.with_comments(source, comments)) == shapes_of(source)
}

// Every block that's made of up to `depth` levels of these statements.
fn small_blocks(depth: Size) -> List<Text> {
  var blocks: List<Text> = ["pass", "..."]
  if depth == 0 { return blocks }

  inner = small_blocks(depth - 1).map(block => block.lines().map(line => " {line}").join("\n"))
  for one in inner {
    for opening in ["if a:", "'Doc'\nif a:", "for a in b:", "try: pass\nexcept E:"] {
      blocks.push("{opening}\n{one}")
      for other in inner { blocks.push("{opening}\n{one}\nelse:\n{other}") }
    }

    blocks.push("if a: pass\nelif a:\n{one}")
    blocks.push("if a: pass\nelif a: pass\nelse:\n{one}")
  }

  blocks
}

// Twins may take each other's allowances, which is only fair if they have the same score.
test "functions that have the same digest have the same score" {
  source = small_blocks(2)
    .map(block => "def f():\n" + block.lines().map(line => " {line}\n").join(""))
    .join("")

  var scores = Map<[u8; 8], Int>()
  for outline in Syntax.outlines(source) {
    points = score.total(outline.marks)
    expect scores.get_or_insert(Shape.of(outline.structure).digest, points) == points
  }

  expect scores.size > 1000
}

// If this fails, the baselines that people have saved no longer recognize a moved function.
test "the digests of many kinds of code stay as they were" {
  source = """
    def branches(a):
      'Doc'
      if a and not (b or c): return
      elif a < 1: raise E from a
      else: x = a if b else lambda y=1: y
    async def loops(a):
      async for b in a: continue
      else: await g(*a, k=b)
      while a: break
    def handlers(a):
      try: del a[1:2]
      except E as e: assert e
      else: yield a.b
      finally:
        with a as b: x += b
    def cases(a):
      match a:
        case [1, *b] if b: pass
        case _: return \{k: v for b in a if b for k, v in b}
    def outer(a):
      @g
      def inner(b: int = 1): pass
      class C(a): x = 1
    """

  expect shapes_of(source).map(shape => codec.base64(shape.digest)) == [
    "6Ptv6+eLdck=", "hu8dGeCTkFs=", "vqaZ0qSH+3A=", "2hKM8biXBE4=", "lMbEhgDUpXU=", "R+QzAdw40ao=",
  ]
}

// Older baselines have no word for such an else, and hold the shape of the second of each pair.
test "a function with an else that its nodes don't show still resembles what was saved for it" {
  (now, saved) = each(
    ("def f():\n if a: ...\n else:\n  if b: ...", "def f():\n if a: ...\n elif b: ..."),
    ("def f():\n if a: ...\n else: ...", "def f():\n if a: ..."),
    ("def f():\n try: ...\n except: ...\n else: ...", "def f():\n try: ...\n except: ..."),
  )

  expect shape_of(now).percent_alike(shape_of(saved)) >= 50
}

test "indenting a statement changes the digest" {
  expect shape_of("def f():\n if a:\n  g()\n g()").digest
    != shape_of("def f():\n if a:\n  g()\n  g()").digest
}

test "likeness follows the share of phrases in common" {
  shared_words = each(0, 50, 100, 150, 200)
  one = List.filled_by(200, i => "a{i}").join(" ")
  other = List.filled_by(200, i => if i < shared_words { "a{i}" } else { "b{i}" }).join(" ")
  exact = 100 * shared_words / (400 - shared_words)

  // That's twice the standard error of a sketch of this size.
  expect (Shape.of(one).percent_alike(Shape.of(other)) - exact).abs() <= 10
}

test "repeating a statement many times makes another shape" {
  expect Shape.of("a b c ".repeat(2)).percent_alike(Shape.of("a b c ".repeat(40))) < 20
}

// Lists each run of three words, and the two shorter ones at the start, without hashing them.
fn plain_phrases(source: Str) -> List<Text> {
  words = Syntax.outlines(source)[0].structure.words().list()
  List.filled_by(words.size, at => words[max(at - 2, 0)..at + 1].join(" "))
}

// Of all the phrases that either function has, the percentage that both have.
fn exact_likeness(one: Str, other: Str) -> Int {
  var unmatched = plain_phrases(other), common = 0, all = unmatched.size
  for phrase in plain_phrases(one) {
    if unmatched.find(phrase) is some(at) {
      unmatched.swap_remove(at)
      common += 1
    } else {
      all += 1
    }
  }

  100 * common / all
}

// An estimate is sometimes far out, so this looks at many. The seeds are fixed for that reason.
test "on drawn Python, 19 estimates of likeness in 20 are within 10 points" {
  var errors = List<Int>(), tenths = Set<Int>()
  for seed in 0..200 {
    start = Body { seed: u32(seed), size: u8(seed % 40) }
    one = samples.edited(start, Body { seed: u32(1000 + seed), size: u8(seed % 7) })
    other = samples.edited(start, Body { seed: u32(2000 + seed), size: u8(seed % 11) })
    exact = exact_likeness(one, other)
    errors.push(shape_of(one).percent_alike(shape_of(other)) - exact)
    tenths.add(exact / 10)
  }

  expect every tenth in 0..10 { tenths.has(tenth) }
  expect errors.count(error => error.abs() > 10) <= errors.size / 20
  expect errors.sum().abs() <= errors.size  // On average, it's out by at most one point.
}

test "a stub has the structure of a body that's only an ellipsis" {
  (body, is_stub) = each(
    ("...", true),
    ("'Help.'", true),
    ("'Help.'; ...", true),
    ("pass", false),
    ("return ...", false),
  )
  expect Shape.of(Syntax.outlines("@overload\ndef f(x: int = 1): {body}")[0].structure).is_stub()
    == is_stub
}
