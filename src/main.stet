// ratchet explain FILE
import cli
import io
import system
import ./report
import ./score
import ./syntax { Syntax }

// Scores how hard each Python function is to follow.
type Command =
  | explain(file: cli.File)  // account for the score of each function in one file

Command is cli.Cli

fn explain(file: cli.File) -> u8 {
  outlines = Syntax.outlines(io.read(file.path())) catch syntax.InvalidSource(e) {
    place = if e.line is some(line) { ":{line}" } else { "" }
    return report_error("{file.text()}{place}: {e.message}")
  }

  for outline in outlines {
    heading = "{file.text()}:{outline.line}: {outline.name} scores {score.total(outline.marks)}"
    io.write_stdout("{heading}\n{report.account(outline.marks)}")
  }

  0
}

fn report_error(message: Str) -> u8 { io.report(2, "ratchet: {system.unquoted_line(message)}") }

fn main() -> u8 {
  command = cli.read<Command>("ratchet") catch e { return cli.report(e) }
  match command {
    :explain(file) => explain(file) catch e { report_error("{e}") }
  }
}
