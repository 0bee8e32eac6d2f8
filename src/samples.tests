// Python for other tests to read, along with what README.md says that it costs.
import random

// The two tables below hold templates, in which these characters are special:
//   S E    a hole for any statements, or for any expression
//   C      a hole for an expression that's still part of the same condition
//   F K B  the name of a new function, the name of a new class, and a hole for its body
//   $ !    this line pays 1 and its depth, or just 1
//   & |    this line pays 1 for an `and` or an `or`, unless that continues a chain of its own kind
//   ^      what comes next is one level deeper
table Statement | template: Str {
  assignment    | "x = E"
  returned      | "return E"
  docstring     | "'# if a:'\nS"
  two           | "S\nS"
  three         | "S\nS\nS"
  if_alone      | "$if E:\n ^S"
  if_else       | "$if E:\n ^S\n!else:\n ^S"
  if_elif       | "$if E:\n ^S\n!elif E:\n ^S"
  if_elif_else  | "$if E:\n ^S\n!elif E:\n ^S\n!elif E:\n ^S\n!else:\n ^S"
  one_line_else | "$if E: x = ^E\n!else: x = ^E"
  for_alone     | "$for a in E:\n ^S"
  for_else      | "$for a[E] in E:\n ^S\n!else:\n ^S"
  async_for     | "$async for a in E:\n ^S\n!else:\n ^S"
  while_alone   | "$while E:\n ^S"
  while_else    | "$while E:\n ^S\n!else:\n ^S"
  try_except    | "try:\n S\n$except E as e:\n ^S\n$except:\n ^S"
  try_else      | "try:\n S\n$except E:\n ^S\n!else:\n ^S\nfinally:\n S"
  try_group     | "try:\n S\n$except* E:\n ^S\n!else:\n ^S"
  try_finally   | "try:\n S\nfinally:\n S"
  match_cases   | "$match E:\n case 1 if !^E:\n  ^S\n case _:\n  ^S"
  with_block    | "with E as a:\n S"
  async_with    | "async with E:\n S"
  inner_def     | "def F():\n B"
  decorated_def | "@E\ndef F(a: E = E) -> E:\n B"
  async_def     | "async def F(*, a=E):\n B"
  inner_class   | "class K:\n B"
  derived_class | "@E\nclass K(E):\n B"
}

table Expression | template: Str {
  call           | "g(E, '# if',\nkey=E)"
  comparison     | "(E <\nE)"
  awaited        | "(await E)"
  negation       | "(not C)"
  and_chain      | "(&C and\nC)"
  long_and_chain | "(&C and C and\nC)"
  or_chain       | "(|C or\nC)"
  choice         | "(^E\nif $E\nelse ^E)"
  lambda         | "(lambda a=E:\n^E)"
  list           | "[^E for $a in E]"
  filtered_set   | "\{^E\nfor $a in E\nif !E if !E}"
  dictionary     | "\{^E: ^E\nasync for $a in E}"
  two_loops      | "(^^E for $b in E if !E\nfor ^$a in ^E\nif !^E)"
}

// Picks a function's body, which is made of about `size` templates.
pub data Body { seed: u32, size: u8 }

pub data Charge { line: Int, points: Int }
pub data Account { name: Text, line: Int, charges: List<Charge> = [] }

pub fn sorted(charges: [Charge]) -> List<Charge> {
  charges.sorted_by(charge => (charge.line, charge.points))
}

pub fn Account.score(self) -> Int { @charges.sum(charge => charge.points) }

// The first account is the outer function's, and those of the functions inside it follow.
pub data Sample { source: Text, accounts: List<Account> }

// Writes a function, and works out what it costs without parsing it.
pub fn function(name: Str, body: Body) -> Sample {
  var writer = Writer {
    rng: random.new(body.seed),
    source: "def {name}(a, b, c):\n ",
    line: 2,
    accounts: [Account { name, line: 1 }],
  }

  writer.write_statements(Place { account: 0, scope: name, indent: " " }, body.size)
  Sample { source: writer.source + "\n", accounts: writer.accounts }
}

// Writes a function that has had more statements added at its end.
pub fn edited(start: Body, ending: Body) -> Text {
  added = function("f", ending).source.cut('\n').1 else panic("a function has a body")
  function("f", start).source + added
}

type Writer { rng: random.Rng, source: Text, line: Int, accounts: List<Account> }

// What's around a hole.
data Place { account: Size, scope: Text, indent: Text, depth: Int = 0, chain: u8? = none }

fn Writer.write_statements(edit self, place: Place, size: Int) {
  if size == 0 { return @source.add("pass") }
  @write(Statement.all[@rng.below(Statement.all.size)].template, place, size - 1)
}

fn Writer.write_expression(edit self, place: Place, size: Int) {
  if size == 0 { return @source.add("a") }
  @write(Expression.all[@rng.below(Expression.all.size)].template, place, size - 1)
}

// Shares `size` out among the template's holes. Most goes to statements, so that they nest.
fn Writer.draw_sizes(edit self, template: Str, size: Int) -> List<Int> {
  holes = template.bytes.filter(symbol => symbol is 'S' | 'B' | 'E' | 'C')
  var weights = List<F64>(), sizes = List.filled(holes.size, 0)
  for hole in holes {
    weights.push(F64(1 + @rng.below(if hole is 'S' | 'B' { 30 } else { 8 })))
  }

  for _ in 0..size {
    sizes[@rng.weighted(weights) else panic("every template has a hole")] += 1
  }

  sizes
}

fn Writer.write(edit self, template: Str, place: Place, size: Int) {
  var sizes = @draw_sizes(template, size), body = place, chain = place.chain, deeper = 0
  for i, line in template.lines() {
    if i > 0 {
      @source.add("\n{place.indent}")
      @line += 1
    }

    indent = place.indent + " ".repeat(line.size - line.trim_start().size)
    for symbol in line.bytes {
      here = Place { ..place, indent, depth: place.depth + deeper, chain: none }
      deeper = if symbol == '^' { deeper + 1 } else { 0 }
      share = if symbol is 'S' | 'B' | 'E' | 'C' { sizes.remove(0) } else { 0 }
      match symbol {
        '^' => {}
        'S' => @write_statements(here, share)
        'B' => @write_statements(Place { ..body, indent }, share)
        'E' => @write_expression(here, share)
        'C' => @write_expression(Place { ..here, chain }, share)
        'F' => body = @open_function(here)
        'K' => body = @open_class(here)
        '$' => @charge(here, 1 + here.depth)
        '!' => @charge(here, 1)
        '&' | '|' => {
          if chain != symbol { @charge(here, 1) }
          chain = symbol
        }
        else => @source.push_char(Char(symbol))
      }
    }
  }
}

fn Writer.open_function(edit self, place: Place) -> Place {
  @source.add("inner{@line}")
  name = "{place.scope}.inner{@line}"
  @accounts.push(Account { name, line: @line })
  Place { account: @accounts.size - 1, scope: name, indent: place.indent }
}

fn Writer.open_class(edit self, place: Place) -> Place {
  @source.add("Inner{@line}")
  Place { ..place, scope: "{place.scope}.Inner{@line}" }
}

fn Writer.charge(edit self, place: Place, points: Int) {
  @accounts[place.account].charges.push(Charge { line: @line, points })
}

pub table Comment | code: Str {
  absent          | ""
  trailing        | "  # if a and b or c:"
  type_hint       | "  # type: (int) -> oops["
  type_ignore     | "  # type: ignore"
  quotes          | "  # '''\\"
  own_line        | "\n#else:"
  indented        | "\n\n         # for é in b:\n"
}

// Puts one of the comments after each line, taking them in turn.
pub fn with_comments(source: Str, comments: [Comment]) -> Text {
  if comments.is_empty() { return source }
  var commented = ""
  for i, line in source.lines() { commented.add("{line}{comments[i % comments.size].code}\n") }
  commented
}

// Ways to start a line that move its code to another column, but not to another block.
pub table Margin | before_indent: Str | after_indent: Str {
  plain          | ""                 | ""
  form_feed      | "\u{c}"            | ""
  tab_form_feed  | "\t  \u{c}"        | ""
  continued_left | ""                 | "\\\n"
  continued_far  | ""                 | "\\\n      "
}

// Gives each indented line one of the margins, taking them in turn.
pub fn with_margins(source: Str, margins: [Margin]) -> Text {
  if margins.is_empty() { return source }
  var laid_out = ""
  for i, line in source.lines() {
    code = line.trim_start()
    indent = line[..line.size - code.size]
    margin = if indent.is_empty() { Margin.plain } else { margins[i % margins.size] }
    laid_out.add("{margin.before_indent}{indent}{margin.after_indent}{code}\n")
  }

  laid_out
}
