// The record of why a function is allowed more than it was.
import json { Json }
import ./baseline { Points }

pub type Reason = Text
  where not it.is_blank(), "can't be blank", not has_line_break(it), "can't have a line break"

fn has_line_break(text: Str) -> Bool {
  text.chars.any(char => char is '\n'..='\r' | '\u{85}' | '\u{2028}' | '\u{2029}')
}

// Covers the points above `start`, up to and including `end`.
pub data Grant is Json { start: Points, end: Points, reason: Reason }
  where start < end, "has to end above its start"

// One function's grants, oldest first. An allowance that was raised by hand leaves a gap.
pub type Grants = List<Grant> where is_in_order(it), "overlap or are out of order"

fn is_in_order(grants: [Grant]) -> Bool {
  every i in 1..grants.size { grants[i - 1].end <= grants[i].start }
}

pub spec fn is_granted(grants: [Grant], point: Int) -> Bool {
  any grant in grants { grant.start < point <= grant.end }
}

// What's left of a function's grants once its allowance has fallen to this.
pub fn left_at(grants: Grants, allowance: Points) -> Grants {
  // **Paid back.** The points above the allowance are gone, and no others come or go.
  claim every point: Int {
    is_granted(result, point) == (is_granted(grants, point) and point <= allowance)
  }

  // Those that are left keep their order, their starts and their reasons.
  claim result.size <= grants.size and every i, grant in result {
    grant.start == grants[i].start
      and grant.end == min(grants[i].end, allowance)
      and grant.reason == grants[i].reason
  }

  claim if every grant in grants { grant.end <= allowance } { result == grants }

  var left = List<Grant>()
  for grant in grants {
    if grant.start >= allowance { break }
    left.push(Grant { ..grant, end: min(grant.end, allowance) })
  }

  left
}

pub spec fn are_all_granted(grants: [Grant], above: Int, up_to: Int) -> Bool {
  every point: Int {
    if above < point <= up_to { is_granted(grants, point) }
  }
}

// Whether the grants cover every point of a rise.
pub fn cover(grants: Grants, was: Points, now: Points) -> Bool {
  claim result == are_all_granted(grants, was, now)

  var reached = was
  for grant in grants {
    if grant.start <= reached { reached = max(reached, grant.end) }
  }

  // If they fall short, the next point is one that they miss.
  prove not is_granted(grants, reached + 1)

  reached >= now
}
