// What each construct costs, and the line-by-line account of a function's score.
import ./syntax { Construct, Mark }

// A construct that opens a new level costs more the deeper it is. One that only continues what's
// already open doesn't.
table pays_for_nesting(construct: Construct) -> Bool {
  :if_statement or :conditional_expression or :match_statement or :except_clause => true
  :for_loop or :while_loop or :comprehension_for                                 => true
  :elif_clause or :else_clause or :case_guard or :comprehension_if               => false
  :and_chain or :or_chain or :and_inside_or or :or_inside_and                    => false
}

pub fn nesting_points(mark: Mark) -> Int {
  if pays_for_nesting(mark.construct) { mark.nesting } else { 0 }
}

pub fn points(mark: Mark) -> Int {
  // Nothing is free, and nothing can pay for something else.
  claim result >= 1

  1 + nesting_points(mark)
}

pub fn total(marks: [Mark]) -> Int { marks.sum(mark => points(mark)) }

// One line of source, with what it costs and why.
pub data Item { line: u32, points: Int, marks: List<Mark> }

pub fn itemize(marks: [Mark]) -> List<Item> {
  // **It adds up.** The items make the score, and each item's reasons make its points.
  claim result.sum(item => item.points) == total(marks)
  claim every item in result { item.points == item.marks.sum(mark => points(mark)) }

  // **It's this function's.** The reasons are its marks, each once, in order and on its own line.
  claim result.flat_map(item => item.marks) == marks
  claim every item in result {
    not item.marks.is_empty() and every mark in item.marks { mark.line == item.line }
  }

  // No line is split between two items, given that Python lists the marks in order.
  claim if every i in 1..marks.size { marks[i - 1].line <= marks[i].line } {
    every i in 1..result.size { result[i - 1].line < result[i].line }
  }

  var items = List<Item>()
  for at, mark in marks {
    invariant items.flat_map(item => item.marks) == marks[..at]

    if items.last()?.line != mark.line {
      items.push(Item { line: mark.line, points: 0, marks: [] })
    }

    edit item = items[items.size - 1]
    item.points += points(mark)
    item.marks.push(mark)
  }

  items
}

// **Comments don't count.** Python's tree has no comments, so all that one can do is to move code
// to another line.
pub proof fn lines_are_ignored(before: [Mark], after: [Mark]) {
  require before.size == after.size
  require every i, mark in before {
    mark.construct == after[i].construct and mark.nesting == after[i].nesting
  }

  claim total(before) == total(after)
}
