// The words that the tool prints.
import ./score
import ./syntax { Construct, Mark }

table label(construct: Construct) -> Str {
  :if_statement           => "if"
  :elif_clause            => "elif"
  :else_clause            => "else"
  :conditional_expression => "conditional expression"
  :for_loop               => "for"
  :while_loop             => "while"
  :except_clause          => "except"
  :match_statement        => "match"
  :case_guard             => "case guard"
  :comprehension_for      => "comprehension"
  :comprehension_if       => "comprehension filter"
  :and_chain              => "'and'"
  :or_chain               => "'or'"
  :and_inside_or          => "'and' mixed into 'or'"
  :or_inside_and          => "'or' mixed into 'and'"
}

fn reason(mark: Mark) -> Text {
  depth = score.nesting_points(mark)
  nested = if depth > 0 { " at depth {depth}" } else { "" }
  "{label(mark.construct)}{nested} ({score.points(mark)})"
}

pub fn account(marks: [Mark]) -> Text {
  var text = ""
  for item in score.itemize(marks) {
    line = "{item.line}".pad_end(5)
    points = "+{item.points}".pad_start(3)
    text.add("  line {line} {points}  {item.marks.map(mark => reason(mark)).join(", ")}\n")
  }

  text
}
