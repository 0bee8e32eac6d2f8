// Asks Python's ast module what functions a file has, and what's in them. syntax.py answers the
// port. It only describes the code, and what that's worth is decided in score.stet.

pub type Construct =
  | if_statement
  | elif_clause
  | else_clause
  | conditional_expression
  | for_loop
  | while_loop
  | except_clause
  | match_statement
  | case_guard
  | comprehension_for
  | comprehension_if
  | and_chain
  | or_chain
  | and_inside_or
  | or_inside_and

// One place where a construct is used. `nesting` is its depth, as README.md defines that.
pub data Mark { construct: Construct, line: u32, nesting: u32 }

pub data Outline {
  name: Text,  // with the classes and functions around it, as in Cart.total
  line: u32,
  marks: List<Mark>,  // in the order of their lines

  // A word for each node of the body's tree, with no names, literals or positions, and then one for
  // each else that those don't show, so that the structure decides the score. Baselines hold hashes
  // of these words, so if they change, saved functions can only be paired by name.
  structure: Text,
}

// Python doesn't always know the line, as when the file's encoding is unknown.
pub data InvalidSource { line: u32?, message: Text }

pub port Syntax {
  // Takes bytes, since a Python file declares its own encoding.
  outlines(source: [u8]) readonly -> List<Outline> fails InvalidSource
}
