// Makes an exception for some offenders, and leaves every other function as it was.
import printf
import ./baseline { Baseline, Entry }
import ./grants { Grant, Reason }
import ./naming { spellings }
import ./pairing { Identity }
import ./ratchet { Due, Function, Verdict }

pub data NotOffenders { places: List<Text> }

// `offenders` are those that were granted more, as they were judged before.
pub data Granted { offenders: List<Verdict>, next: Baseline }

pub fn grant(baseline: Baseline, functions: [Function], places: [Text], reason: Reason) -> Granted {
  claim if succeeds { result.next.policy == baseline.policy }

  // It's refused just if one of the places isn't an offender's.
  claim if ratchet.review(baseline, functions) returns before {
    succeeds == every place in places {
      any was in before.verdicts { was.offends() and spellings(was.function.place()).has(place) }
    }
  }

  // **Only those that were named.** Each of them is now allowed exactly its score, and has one more
  // grant. Every other function has the allowance and the grants that it had.
  claim if succeeds and ratchet.review(baseline, functions) returns before {
    if ratchet.review(result.next, functions) returns after {
      every i, was in before.verdicts {
        now = after.verdicts[i]
        if is_chosen(was, Set.of(places)) {
          added = Grant { start: was.allowance, end: was.function.score(), reason }
          now.allowance == added.end and now.grants == was.grants + [added]
        } else {
          now.allowance == was.allowance and now.grants == was.grants
        }
      }
    }
  }

  verdicts = ratchet.review(baseline, functions).verdicts
  wrong = wrong_places(verdicts, places)
  if not wrong.is_empty() { fail NotOffenders { places: wrong } }

  named = Set.of(places)
  offenders = verdicts.filter(verdict => is_chosen(verdict, named))
  wanted = verdicts.map(verdict => if is_chosen(verdict, named) {
    raised(verdict, reason)
  } else {
    verdict
  })

  next = with_entries(baseline, wanted, offenders)
  dues = wanted.map(verdict => Due { allowance: verdict.allowance, grants: verdict.grants })
  if not ratchet.gives_each_its_due(next, functions, dues) {
    panic("a grant leaves every function paired with its own allowance")
  }

  Granted { offenders, next }
}

// Those that aren't an offender's, each once.
fn wrong_places(verdicts: [Verdict], places: [Text]) -> List<Text> {
  claim result.is_empty() == every place in places {
    any was in verdicts { was.offends() and spellings(was.function.place()).has(place) }
  }

  var known = Set<Text>()
  for done, verdict in verdicts {
    invariant every place: Text {
      known.has(place) == any k in 0..done {
        verdicts[k].offends() and spellings(verdicts[k].function.place()).has(place)
      }
    }

    if verdict.offends() { known.extend(spellings(verdict.function.place())) }
  }

  Set.of(places.filter(place => not known.has(place))).keys()
}

fn is_chosen(verdict: Verdict, named: Set<Text>) -> Bool {
  claim result
    == (verdict.function.score() > verdict.allowance
      and (named.has(verdict.function.place())
        or named.has(printf.replace_control_chars(verdict.function.place()))))

  verdict.offends() and spellings(verdict.function.place()).any(place => named.has(place))
}

fn raised(offender: Verdict, reason: Reason) -> Verdict {
  added = Grant { start: offender.allowance, end: offender.function.score(), reason }
  Verdict { ..offender, allowance: added.end, grants: offender.grants + [added] }
}

// Saves each of the offenders as it is today, in place of its ancestor, or else after the entry of
// the function before it. The other entries stay in their order, which breaks ties in pairing.
//
// Twins of one name in one file take their entries in order. So any that come before an offender
// are saved too, and ahead of it, or the first would take its grant.
fn with_entries(baseline: Baseline, verdicts: [Verdict], offenders: [Verdict]) -> Baseline {
  last_lines = Map.of(offenders, offender => (offender.function.identity, offender.function.line))
  var saved = List<(Int, Entry)>(), replaced = Set<Size>()
  var position = -1, twin_positions = Map<Identity, Int>()
  for verdict in verdicts {
    identity = verdict.function.identity
    position = verdict.ancestor else position
    last_line = last_lines.get(identity) else continue
    if verdict.function.line > last_line { continue }

    twin_positions[identity] = max(position, twin_positions.get(identity) else position)
    saved.push((twin_positions[identity], Entry.of(identity, verdict.allowance, verdict.grants)))
    if verdict.ancestor is some(at) { _ = replaced.add(at) }
  }

  var kept = List<(Int, Entry)>()
  for at, entry in baseline.functions {
    // This also takes out any points that were paid back by hand.
    if not replaced.has(at) {
      kept.push((at, Entry.of(entry.identity(), entry.allowance, entry.grants)))
    }
  }

  entries = (kept + saved).sorted_by(((at, _)) => at).map(((_, entry)) => entry)
  Baseline { ..baseline, functions: entries }
}
