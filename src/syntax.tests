// Describes each mark of a function with this body as "LINE CONSTRUCT NESTING". The body's first
// line is line 2.
fn marks_in(body: Str) -> List<Text> {
  source = "def f():\n" + body.lines().map(line => "  {line}\n").join("")
  Syntax.outlines(source)[0].marks.map(mark => "{mark.line} {mark.construct.name} {mark.nesting}")
}

test "functions are found wherever they're defined" {
  source = """
    class Cart:
      @property
      def total(self):
        def price(item): pass
    try:
      async def fetch(): pass
    except ImportError:
      def fetch(): pass
    """

  found = Syntax.outlines(source).map(outline => "{outline.line} {outline.name}")
  expect found == ["3 Cart.total", "4 Cart.total.price", "6 fetch", "8 fetch"]
}

test "straight code has no marks" {
  expect marks_in("with a as b:\n  try: return not b\n  finally: assert c").is_empty()
}

test "an elif stays at the level of its if" {
  expect marks_in("if a: pass\nelif b:\n  if c: pass\nelse: pass")
    == ["2 if_statement 0", "3 elif_clause 0", "4 if_statement 1", "5 else_clause 0"]
}

test "an if that's alone in an else isn't an elif" {
  expect marks_in("if a: pass\n# else what?\nelse:\n  # else this\n  if b: pass")
    == ["2 if_statement 0", "4 else_clause 0", "6 if_statement 1"]
}

test "an elif is an elif in whatever column it starts" {
  start = each("\u{c} ", " \\\n    ")
  marks = Syntax.outlines("def f():\n if a: pass\n{start}elif b: pass")[0].marks
  expect marks.map(mark => mark.construct) == [:if_statement, :elif_clause]
}

test "an if that's alone in an else isn't an elif, even if it starts no further right" {
  (outer, inner) = each(("\u{c} ", "  "), (" ", "  \\\n"))
  marks = Syntax.outlines("def f():\n{outer}if a: pass\n else:\n{inner}if b: pass")[0].marks
  expect marks.map(mark => mark.construct) == [:if_statement, :else_clause, :if_statement]
}

test "loops, handlers and cases nest what's in them" {
  body = """
    async for a in b:
      try:
        while a: pass
        else: pass
      except* E:
        match a:
          case 1 if b:
            for c in a: pass
      else:
        if a: pass
    """

  expect marks_in(body) == [
    "2 for_loop 0",
    "4 while_loop 1",
    "5 else_clause 1",
    "6 except_clause 1",
    "7 match_statement 2",
    "8 case_guard 3",
    "9 for_loop 3",
    "10 else_clause 1",
    "11 if_statement 2",
  ]
}

test "expressions nest too" {
  expect marks_in("lambda: a if b else c if d else e")
    == ["2 conditional_expression 1", "2 conditional_expression 2"]
  expect marks_in("\{k: a if b else c\n for a in x if a\n for b in a}") == [
    "2 conditional_expression 2",
    "3 comprehension_for 0",
    "3 comprehension_if 0",
    "4 comprehension_for 1",
  ]
}

// Puts a construct where the body has a ?, and returns the depth that it's found at.
fn depth_of_part(body: Str) -> Int {
  marks = marks_in(body.replace("?", "(p or q)"))
  [probe] = marks.filter(mark => mark.contains("or_chain")) else panic("the body has one ?")
  probe.cut_last(' ').1?.to_int() else panic("a mark ends with its depth")
}

// README.md's table of depths, part by part. Saved baselines hold scores that depend on these.
test depth_of_part {
  "if ?: pass"                         => 0
  "if a: ?"                            => 1
  "if a: pass\nelif ?: pass"           => 0
  "if a: pass\nelif b: ?"              => 1
  "if a: pass\nelse: ?"                => 1
  "if a: pass\nelif b: pass\nelse: ?"  => 1
  "while ?: pass"                      => 0
  "while a: ?"                         => 1
  "while a: pass\nelse: ?"             => 1
  "for a[?] in b: pass"                => 0
  "for a in ?: pass"                   => 0
  "for a in b: ?"                      => 1
  "for a in b: pass\nelse: ?"          => 1
  "try: ?\nexcept E: pass"             => 0
  "try: pass\nexcept ?: pass"          => 0
  "try: pass\nexcept E: ?"             => 1
  "try: pass\nexcept E: pass\nelse: ?" => 1
  "try: pass\nfinally: ?"              => 0
  "match ?:\n case 1: pass"            => 0
  "match a:\n case 1 if ?: pass"       => 1
  "match a:\n case 1: ?"               => 1
  "a if ? else c"                      => 0
  "? if b else c"                      => 1
  "a if b else ?"                      => 1
  "[a for a[?] in b]"                  => 0
  "[a for a in ?]"                     => 0
  "[a for a in b if ?]"                => 0
  "[? for a in b]"                     => 1
  "\{?: a for a in b}"                 => 1
  "[a for b in c for a in ?]"          => 1
  "[a for b in c if ? for a in b]"     => 0
  "[a for b in c for a in b if ?]"     => 1
  "[? for b in c for a in b]"          => 2
  "lambda a=?: b"                      => 0
  "lambda: ?"                          => 1
  "with ?: pass"                       => 0
  "with a: ?"                          => 0
  "class C(?): pass"                   => 0
  "class C: ?"                         => 0
  "@?\ndef g(): pass"                  => 0
  "def g(a=?): pass"                   => 0
  "def g(a: ?): pass"                  => 0
  "def g() -> ?: pass"                 => 0
}

test "a comprehension is deeper in another's element, but not in its filter" {
  expect marks_in("[x for x in a if any(y for y in x)]")
    == ["2 comprehension_for 0", "2 comprehension_if 0", "2 comprehension_for 0"]
  expect marks_in("[any(y for y in x) for x in a]")
    == ["2 comprehension_for 0", "2 comprehension_for 1"]
}

test "a condition is marked where it starts and where its operator changes" {
  expect marks_in("a and b and (c and d)") == ["2 and_chain 0"]
  expect marks_in("a or b and c") == ["2 or_chain 0", "2 and_inside_or 0"]
  expect marks_in("a and not (b or c)") == ["2 and_chain 0", "2 or_inside_and 0"]
  expect marks_in("a and g(b and c)") == ["2 and_chain 0", "2 and_chain 0"]
}

test "an inner function keeps its body, but its defaults run in the outer one" {
  expect marks_in("def g(x=a or b):\n  if x: pass") == ["2 or_chain 0"]
}

test "a chain deeper than Python's stack is read" {
  expect marks_in("if a: pass\n" + "elif a: pass\n".repeat(1500)).size == 1501
}

// Python limits the depth of blocks and brackets, but not the loops of one comprehension.
test "a comprehension of 70,000 loops is read" {
  expect marks_in("[a {"for a in b ".repeat(70_000)}]").last() == "2 comprehension_for 69999"
}

test "a file's own encoding and line endings are followed" {
  latin_1 = concat(["# coding: latin-1\ndef caf", [0xe9], "(): pass"])
  expect Syntax.outlines(latin_1)[0].name == "café"

  source = ["def f():", " if a: pass", " else:", "  pass"].join(each("\n", "\r\n", "\r"))
  expect Syntax.outlines(source)[0].marks.map(mark => mark.line) == [2, 3]
}

test "an elif and an else are found in whatever way the lines before them are spelled" {
  start = each(
    concat(["# ", [0xe9], "\n#\n#\n"]),
    concat(["\u{feff}#\u{c}\u{85}\u{2028}\n#\r#\r\n"]),
    concat(["\n# coding: utf-7+AAo-#\n"]),
    concat([`# coding: unicode_escape\n#\n#`, "\n"]),
    concat(["# coding: idna\n#\n#\n"]),
  )

  source = concat([start, "def f():\n if a: pass\n elif b: pass\n else:\n  pass"])
  expect Syntax.outlines(source)[0].marks.map(mark => "{mark.line} {mark.construct.name}")
    == ["5 if_statement", "6 elif_clause", "7 else_clause"]
}

test "what Python can't parse is refused" {
  expect Syntax.outlines("x = 1\ndef f(:") fails InvalidSource { line: some(2), .. }
  expect Syntax.outlines("# coding: unheard-of") fails InvalidSource { line: none, .. }
  expect Syntax.outlines([0]) fails InvalidSource { .. }
  expect Syntax.outlines([0xff]) fails InvalidSource { .. }
  expect Syntax.outlines(each("-", "a+", "(").repeat(100_000) + "a") fails InvalidSource { .. }
}

test "any bytes are either read or refused" (source: List<u8>) {
  _ = Syntax.outlines(source) catch e { expect not e.message.is_empty() }
}
