// The words that the tool prints.
import ./audit { Audit, Loosening }
import ./baseline { Baseline, Entry }
import ./grants { Grant }
import ./naming
import ./ratchet { Function, Review, Verdict }
import ./score
import ./sources { InvalidFile }
import ./syntax { Construct, Mark }
import ./updating { Updated }

table label(construct: Construct) -> Str {
  :if_statement           => "if"
  :elif_clause            => "elif"
  :else_clause            => "else"
  :conditional_expression => "conditional expression"
  :for_loop               => "for"
  :while_loop             => "while"
  :except_clause          => "except"
  :match_statement        => "match"
  :case_guard             => "case guard"
  :comprehension_for      => "comprehension"
  :comprehension_if       => "comprehension filter"
  :and_chain              => "'and'"
  :or_chain               => "'or'"
  :and_inside_or          => "'and' mixed into 'or'"
  :or_inside_and          => "'or' mixed into 'and'"
}

fn reason(mark: Mark) -> Text {
  depth = score.nesting_points(mark)
  nested = if depth > 0 { " at depth {depth}" } else { "" }
  "{label(mark.construct)}{nested} ({score.points(mark)})"
}

fn account(marks: [Mark]) -> Text {
  var text = ""
  for item in score.itemize(marks) {
    line = "{item.line}".pad_end(5)
    points = "+{item.points}".pad_start(3)
    text.add("  line {line} {points}  {item.marks.map(mark => reason(mark)).join(", ")}\n")
  }

  text
}

fn safe_line(text: Str) -> Text { "{naming.printed(text)}\n" }

fn heading(function: Function) -> Text {
  "{function.place()}: {function.identity.name} scores {function.score()}"
}

pub fn explanation(function: Function) -> Text {
  safe_line(heading(function)) + account(function.marks)
}

// Says where an allowance came from, unless that's obvious.
fn origin(baseline: Baseline, verdict: Verdict) -> Text {
  entry = baseline.functions[verdict.ancestor else return " as a new function"]
  if entry.identity().full_name() == verdict.function.identity.full_name() { return "" }
  ", inherited from {title(entry)}"
}

fn title(entry: Entry) -> Text { "{entry.name} in {entry.file}" }

pub fn offenders(baseline: Baseline, review: Review) -> Text {
  over = review.verdicts.filter(verdict => verdict.offends())
  var text = ""
  for verdict in over {
    allowed = "its allowance of {verdict.allowance}{origin(baseline, verdict)}"
    text.add(safe_line("{heading(verdict.function)}, over {allowed}"))
    text.add("{account(verdict.function.marks)}\n")
  }

  text
    + "{over.size.with_noun("offender", "offenders")} among {function_count(review.verdicts.size)}.\n"
}

// Lists what an update does to the baseline.
pub fn changes(baseline: Baseline, review: Review, updated: Updated) -> Text {
  var lines = List<Text>()
  for i, now in review.tightened.functions {
    if updated.selection.outcomes[i] is not :saved { continue }
    ancestor = review.verdicts[i].ancestor else {
      lines.push("added    {title(now)}, with an allowance of {now.allowance}")
      continue
    }

    was = baseline.functions[ancestor]
    if title(was) != title(now) { lines.push("followed {title(was)} to {title(now)}") }
    if now.allowance < was.allowance {
      lines.push("lowered  {title(now)} from {was.allowance} to {now.allowance}")
    }
  }

  for was in updated.dropped { lines.push("dropped  {title(was)}") }
  if lines.is_empty() { return "No allowance changed.\n" }
  "Updated the baseline:\n" + lines.map(line => safe_line("  {line}")).join("")
}

// Lists what an update of some files has had to leave for later.
pub fn not_saved(baseline: Baseline, review: Review, updated: Updated) -> Text {
  var text = ""
  for i, now in review.tightened.functions {
    why = match updated.selection.outcomes[i] {
      :saved | :unrelated => continue
      :waiting_move(at) => "{title(baseline.functions[at])} may have moved to {title(now)}. Name both files to save it."
      :waiting_twin => "{title(now)} has a twin there that may have moved. Save that move first."
    }

    text.add(safe_line("Not saved: {why}"))
  }

  text
}

pub fn unknown_file(name: Str) -> Text {
  "{name} isn't a file that `ratchet check` reads, or that the baseline has entries for"
}

fn allowance_heading(function: Function, allowance: Int) -> Text {
  "{function.place()}: {function.identity.name} is allowed {allowance}"
}

pub fn granted(offenders: [Verdict]) -> Text {
  var text = ""
  for was in offenders {
    text.add(
      safe_line("{allowance_heading(was.function, was.function.score())}, up from {was.allowance}")
    )
  }

  text
}

fn grant_lines(held: [Grant]) -> Text {
  held.map(grant => safe_line("  from {grant.start} to {grant.end}: {grant.reason}")).join("")
}

pub fn grant_holders(review: Review) -> Text {
  holders = review.verdicts.filter(verdict => not verdict.grants.is_empty())
  var text = "", points = i128(0)  // A baseline that's edited by hand can hold any Int.
  for holder in holders {
    text.add(safe_line(allowance_heading(holder.function, holder.allowance)))
    text.add(grant_lines(holder.grants))
    points += holder.grants.sum(grant => grant.end - grant.start)
  }

  noun = if points == 1 { "point" } else { "points" }
  text + "{points.text().with_commas()} {noun} granted to {function_count(holders.size)}.\n"
}

fn policy_change(loosening: Loosening) -> Text {
  match loosening {
    :limit(was, now) => "limit raised from {was} to {now}"
    :floor(was, now) => "floor raised from {was} to {now}"
    :exclusion(pattern) => "now excluded: {pattern}"
  }
}

pub fn rises(audited: Audit) -> Text {
  var text = audited.loosenings.map(loosening => safe_line(policy_change(loosening))).join("")
  for file in audited.skipped { text.add(safe_line("now skipped: {file}")) }
  for rise in audited.rises {
    warning = if rise.is_explained { "" } else { ", unexplained" }
    text.add(safe_line("{allowance_heading(rise.function, rise.now)}, up from {rise.was}{warning}"))
    text.add(grant_lines(rise.grants))
  }

  for entry in audited.unused {
    text.add(safe_line("unused entry: {title(entry)} is allowed {entry.allowance}, unexplained"))
  }

  count = audited.count()
  text + "{count.with_noun("rise", "rises")}, {audited.unexplained().with_commas()} unexplained.\n"
}

pub fn not_an_offender(place: Str) -> Text {
  "{place} isn't the place of an offender, as `ratchet check` prints it"
}

pub fn first_baseline(baseline: Baseline) -> Text {
  limit = baseline.policy.limit
  above = baseline.functions.count(entry => entry.allowance > limit)
  "Saved a baseline of {function_count(baseline.functions.size)}, with {above.with_commas()} above the limit of {limit}.\n"
}

fn function_count(count: Int) -> Text { count.with_noun("function", "functions") }

pub fn invalid_file(file: InvalidFile) -> Text {
  place = if file.reason.line is some(line) { ":{line}" } else { "" }
  "{file.name}{place}: {file.reason.message}"
}
