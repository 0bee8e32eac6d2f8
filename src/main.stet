// ratchet init | check | update | grant | grants [FOLDER]
// ratchet update --only FILE [FOLDER]
// ratchet audit OLD [FOLDER]
// ratchet explain FILE
//
// The baseline is always at the top of the folder that it covers, so that it can't be compared with
// some other folder, or with only a part of its own.
import cli
import io
import json
import system
import ./audit
import ./baseline { Baseline, Pattern, Points, Policy }
import ./granting
import ./grants { Reason }
import ./naming
import ./ratchet { Review }
import ./report
import ./sources
import ./updating { Updated }

const passed: u8 = 0
const has_offenders: u8 = 1
const has_unexplained_rises: u8 = 1
const could_not_run: u8 = 2

// Scores how hard each Python function is to follow, and stops the scores from rising.
type Command =
  | init(folder: cli.File?, Init)  // save today's scores as the first baseline
  | check(folder: cli.File?)  // list the functions that score more than they're allowed
  | update(folder: cli.File?, Update)  // check, and then tighten the baseline
  | explain(file: cli.File)  // account for the score of each function in one file
  | grant(folder: cli.File?, Request)  // allow offenders today's scores, and record why
  | grants(folder: cli.File?)  // list the functions that hold grants
  | audit(old: cli.File, folder: cli.File?)  // list what's allowed now that wasn't in OLD

data Init {
  limit: Points = 10,      // the most that a new function may score
  floor: Points = 0,       // let every function score this much
  exclude: List<Pattern>,  // skip what matches, as in a .gitignore
} where floor <= limit, "--floor is above --limit"

data Update {
  only: List<Text>,  // save just the changes to this file, named as check prints it
}

data Request {
  at: Places,      // an offender's place, as check prints it
  reason: Reason,  // why the exception is made, on one line
}

type Places = List<Text> where not it.is_empty(), "is needed"

Command is cli.Cli
Init is cli.Cli { exclude as "--exclude PATTERN" }
Update is cli.Cli { only as "--only FILE" }
Request is cli.Cli { at as "--at FILE:LINE", reason as "--reason TEXT" }

type BaselineProblem = missing(Path) | missing_old(Path) | exists(Path) | damaged(Path, json.Error)

fn project(folder: cli.File?) -> Path {
  if folder is some(named) { named.path() } else { "." }
}

fn baseline_path(folder: Path) -> Path { "{folder}/complexity-baseline.json" }

fn decode_baseline(path: Path, saved: [u8]) -> Baseline {
  Baseline.decode(saved) catch e { fail BaselineProblem.damaged(path, e) }
}

fn read_baseline(path: Path) -> Baseline {
  claim if succeeds {
    any io.read(from, _) returned saved {
      from == path and decode_baseline(_, saved) returned result
    }
  }

  saved = io.read(path) catch io.Error { reason: :missing, .. } {
    fail BaselineProblem.missing(path)
  }

  decode_baseline(path, saved)
}

// Judges all of the project's code, or fails.
fn review_project(folder: Path, current: Baseline) -> Review {
  claim if succeeds {
    any sources.read_project(read, exclude) returned functions {
      read == folder
        and exclude == current.policy.exclude
        and result == ratchet.review(current, functions)
    }
  }

  ratchet.review(current, sources.read_project(folder, current.policy.exclude))
}

fn init(folder: Path, options: Init) -> u8 {
  claim never uses files except [files.read, io.save_new]
  claim if succeeds { io.save_new returned _ }
  claim before io.save_new(path, saved) {
    any sources.read_project(read, exclude) returned functions {
      asked = Policy { limit: options.limit, floor: options.floor, exclude: options.exclude }
      read == folder
        and exclude == asked.exclude
        and path == baseline_path(folder)
        and saved == ratchet.first_baseline(asked, functions).encode().bytes
    }
  }

  policy = Policy { limit: options.limit, floor: options.floor, exclude: options.exclude }
  first = ratchet.first_baseline(policy, sources.read_project(folder, policy.exclude))

  path = baseline_path(folder)
  io.save_new(path, first.encode()) catch io.Error { reason: :exists, .. } {
    fail BaselineProblem.exists(path)
  }

  io.write_stdout(report.first_baseline(first))
  passed
}

fn check(folder: Path) -> u8 {
  claim never uses files except [files.read]
  claim if succeeds {
    any review_project(read, current) returned review {
      read == folder and (result == 0) == review.passes() and any io.read(from, _) returned saved {
        from == baseline_path(folder) and decode_baseline(_, saved) returned current
      }
    }
  }

  current = read_baseline(baseline_path(folder))
  review = review_project(folder, current)
  io.write_stdout(report.offenders(current, review))
  if review.passes() { passed } else { has_offenders }
}

fn update(folder: Path, only: [Text]) -> u8 {
  claim never uses files except [files.read, change_baseline]
  claim before change_baseline(changed, change) {
    changed == folder
      and (if only.is_empty() {
        change is :update
      } else {
        change is :update_only(names) and names == only
      })
      and change_baseline never called
  }

  claim if succeeds { change_baseline returned result }

  change_baseline(folder, if only.is_empty() { :update } else { :update_only(only) })
}

fn grant(folder: Path, request: Request) -> u8 {
  claim never uses files except [files.read, change_baseline]
  claim before change_baseline(changed, change) {
    changed == folder and change == :grant(request) and change_baseline never called
  }

  claim if succeeds { change_baseline returned result }

  // If the whole folder is missing, `grant` reports a missing baseline, as `check` does. `update`
  // passes on the system's words instead, which is why this isn't in `change_baseline`.
  path = baseline_path(folder)
  if not io.exists(path) { fail BaselineProblem.missing(path) }

  change_baseline(folder, :grant(request))
}

type Change = update | update_only(List<Text>) | grant(Request)

// The baseline to save, and what to tell the user once it's saved.
data Changed { next: Baseline, message: Text, exit_code: u8 }

// Runs take turns, and each reads the baseline during its own, so that a slow one can't put back an
// allowance that a quick one has lowered, or undo its grant.
fn change_baseline(folder: Path, change: Change) -> u8 {
  claim never uses files except [files.read, io.update]
  claim before io.update(path) { path == baseline_path(folder) and io.update never called }
  claim if succeeds { io.update returned _ }

  path = baseline_path(folder)
  var message = "", exit_code = could_not_run
  io.update(path, saved => {
    // What replaces a baseline is that same baseline, with the change that was asked for.
    claim if succeeds {
      any work_out(asked, read, current) returned changed {
        asked == change
          and read == folder
          and saved is some(bytes)
          and decode_baseline(_, bytes) returned current
          and result == changed.next.encode().bytes
      }
    }

    current = decode_baseline(path, saved else fail BaselineProblem.missing(path))
    changed = work_out(change, folder, current)
    message = changed.message
    exit_code = changed.exit_code
    changed.next.encode().into_bytes()
  })

  io.write_stdout(message)
  exit_code
}

fn work_out(change: Change, folder: Path, current: Baseline) -> Changed {
  // A plain update is the tightened baseline.
  claim if succeeds and change is :update {
    any review_project(read, from) returned review {
      read == folder and from == current and result.next == review.tightened
    }
  }

  // With --only, it's tightened for the named files, after all of the project's code is judged.
  claim if succeeds and change is :update_only(names) {
    any sources.python_files(read, exclude) returned listed {
      read == folder
        and exclude == current.policy.exclude
        and any sources.read_files(those) returned functions {
          those == listed and any updating.only(files, from, review) returned updated {
            naming.named_files(names, _, current) returned files
              and from == current
              and review == ratchet.review(current, functions)
              and result.next == updated.next
          }
        }
    }
  }

  // A grant adds what was asked for.
  claim if succeeds and change is :grant(request) {
    any granting.grant(from, functions, places, reason) returned granted {
      from == current
        and places == request.at
        and reason == request.reason
        and sources.read_project(folder, current.policy.exclude) returned functions
        and result.next == granted.next
    }
  }

  match change {
    :update => {
      review = review_project(folder, current)
      Changed.of_update(current, review, updating.whole(current, review))
    }
    :update_only(names) => {
      // A wrong name is reported before any code is parsed.
      listed = sources.python_files(folder, current.policy.exclude)
      files = naming.named_files(names, listed.map(file => file.name), current)
      review = ratchet.review(current, sources.read_files(listed))
      Changed.of_update(current, review, updating.only(files, current, review))
    }
    :grant(request) => {
      functions = sources.read_project(folder, current.policy.exclude)
      granted = granting.grant(current, functions, request.at, request.reason)
      Changed { message: report.granted(granted.offenders), next: granted.next, exit_code: passed }
    }
  }
}

fn Changed.of_update(current: Baseline, review: Review, take updated: Updated) -> Changed {
  message = report.offenders(current, review)
    + report.changes(current, review, updated)
    + report.not_saved(current, review, updated)
  Changed {
    next: updated.next,
    message,
    exit_code: if review.passes() { passed } else { has_offenders },
  }
}

fn list_grants(folder: Path) -> u8 {
  claim never uses files except [files.read]

  review = review_project(folder, read_baseline(baseline_path(folder)))
  io.write_stdout(report.grant_holders(review))
  passed
}

fn audit_against(old_path: Path, folder: Path) -> u8 {
  claim never uses files except [files.read]
  claim if succeeds {
    any audit.compare(earlier, current, functions, skipped) returned audited {
      read_baseline(old_path) returned earlier
        and read_baseline(baseline_path(folder)) returned current
        and sources.read_project(folder, current.policy.exclude) returned functions
        and sources.skipped_files(folder, current.policy.exclude, earlier.files()) returned skipped
        and report.rises(audited) called
        and (result == 0) == audited.passes()
    }
  }

  earlier = read_baseline(old_path) catch BaselineProblem(:missing(path)) {
    fail BaselineProblem.missing_old(path)
  }

  current = read_baseline(baseline_path(folder))
  functions = sources.read_project(folder, current.policy.exclude)
  skipped = sources.skipped_files(folder, current.policy.exclude, earlier.files())
  audited = audit.compare(earlier, current, functions, skipped)
  io.write_stdout(report.rises(audited))
  if audited.passes() { passed } else { has_unexplained_rises }
}

fn explain(file: cli.File) -> u8 {
  functions = sources.read_file(file.path(), file.text())
  io.write_stdout(functions.map(function => report.explanation(function)).join(""))
  passed
}

fn run(command: Command) -> u8 {
  claim if command is :check(folder) {
    init never called
      and update never called
      and grant never called
      and if succeeds { check(project(folder)) returned result }
  }

  claim if command is :audit(earlier, folder) {
    init never called
      and update never called
      and grant never called
      and if succeeds {
        audit_against(earlier.path(), project(folder)) returned result
      }
  }

  claim if command is :grants(_) {
    init never called and update never called and grant never called
  }

  match command {
    :init(folder, options) => init(project(folder), options)
    :check(folder) => check(project(folder))
    :update(folder, options) => update(project(folder), options.only)
    :explain(file) => explain(file)
    :grant(folder, request) => grant(project(folder), request)
    :grants(folder) => list_grants(project(folder))
    :audit(earlier, folder) => audit_against(earlier.path(), project(folder))
  }
}

fn BaselineProblem.message(self) -> Text {
  match self {
    :missing(path) => "{path} is missing, and `ratchet init` makes the first one"
    :missing_old(path) => "{path} is missing, and OLD has to be a copy of an earlier baseline"
    :exists(path) => "{path} exists, and replacing it could raise its allowances"
    :damaged(path, reason) => "{path} is damaged: {reason}"
  }
}

fn report_errors(messages: [Text]) -> u8 {
  for message in messages {
    _ = io.report(could_not_run, "ratchet: {system.unquoted_line(message)}")
  }

  could_not_run
}

fn main() -> u8 {
  claim every run(_) returned code { result == code }
  claim if run failed { result == 2 }

  command = cli.read<Command>("ratchet") catch e { return cli.report(e) }
  run(command) catch e {
    match e {
      BaselineProblem(problem) => report_errors([problem.message()])
      sources.InvalidFiles(invalid) =>
        report_errors(invalid.files.map(file => report.invalid_file(file)))
      granting.NotOffenders(wrong) =>
        report_errors(wrong.places.map(place => report.not_an_offender(place)))
      naming.UnknownFiles(unknown) =>
        report_errors(unknown.names.map(name => report.unknown_file(name)))
      io.Error(reason) => report_errors(["{reason}"])
    }
  }
}
