// Python for other tests to read.

// Each piece is valid wherever a statement is. `points` and `levels_charged` are from the table in
// README.md: a piece costs its points, and `levels_charged` more for each level that it's inside.
// If it `opens` a block, the pieces after it go in that block, `deeper` levels down.
pub table Piece | code: Str                                     | points: Int | levels_charged: Int | opens: Bool | deeper: Int {
  call          | "x = g(a, '# if')"                            | 0           | 0                   | false       | 0
  condition     | "x = (a and\nb and c)"                        | 1           | 0                   | false       | 0
  mixed         | "x = (a or\nb and not c)"                     | 2           | 0                   | false       | 0
  choice        | "x = (a\nif b\nelse c)"                       | 1           | 1                   | false       | 0
  comprehension | "x = [a for b in c\nfor a in b\nif a]"        | 4           | 2                   | false       | 0
  cases         | "match a:\n case 1 if b: pass\n case _: pass" | 2           | 1                   | false       | 0
  if_block      | "if a:"                                       | 1           | 1                   | true        | 1
  elif_block    | "if a: pass\nelif b:"                         | 2           | 1                   | true        | 1
  else_block    | "if a: pass\nelse:"                           | 2           | 1                   | true        | 1
  for_block     | "for a in b:"                                 | 1           | 1                   | true        | 1
  while_block   | "while a or b:"                               | 2           | 1                   | true        | 1
  except_block  | "try: pass\nexcept E:"                        | 1           | 1                   | true        | 1
  with_block    | "with a:"                                     | 0           | 0                   | true        | 0
  end_block     | "pass"                                        | 0           | 0                   | false       | 0
}

pub data Sample { source: Text, score: Int }

// Writes a function, and works out its score without parsing it.
pub fn function(name: Str, pieces: [Piece]) -> Sample {
  var source = "def {name}(a, b, c):\n  pass\n", score = 0, open = List<Piece>()

  // Python allows 100 levels of indentation.
  for piece in pieces.first_items(90) {
    indent = "  ".repeat(open.size + 1)
    for line in piece.code.lines() { source.add("{indent}{line}\n") }
    score += piece.points + piece.levels_charged * open.sum(block => block.deeper)
    if piece is :end_block { _ = open.pop() }
    if piece.opens {
      source.add("{indent}  pass\n")
      open.push(piece)
    }
  }

  Sample { source, score }
}

pub table Comment | code: Str {
  absent          | ""
  trailing        | "  # if a and b or c:"
  type_hint       | "  # type: (int) -> oops["
  type_ignore     | "  # type: ignore"
  quotes          | "  # '''\\"
  own_line        | "\n#else:"
  indented        | "\n\n         # for é in b:\n"
}

// Puts one of the comments after each line, taking them in turn.
pub fn with_comments(source: Str, comments: [Comment]) -> Text {
  if comments.is_empty() { return source }
  var commented = ""
  for i, line in source.lines() { commented.add("{line}{comments[i % comments.size].code}\n") }
  commented
}
