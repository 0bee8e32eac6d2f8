import system { FakeDisk }
import ./baseline { Baseline, Policy }
import ./ratchet
import ./samples { Body, Comment }

with Fs, Disk, FileInfo, FileControl = FakeDisk.new()

fn append(file: Str, source: Str) { Fs.files.get_or_insert(file, []).extend(source) }

fn start() -> Baseline {
  ratchet.first_baseline(Policy { limit: 0, floor: 0, exclude: [] }, read_project("app", []))
}

test "whatever the disk does, a project is read whole or not at all" {
  for name in ["a.py", "lib/b.py"] { append("app/{name}", "def f(): pass") }
  simulate(() => {
    functions = read_project("app", []) catch io.Error(_) { return }
    expect functions.map(function => function.identity.file) == ["a.py", "lib/b.py"]
  })
}

test "a file that's listed but can't be read isn't passed over" {
  append("app/a.py", "def f(): pass")
  Fs.read.answer_next(:failed(each(:denied, :missing)))
  expect read_project("app", []) fails io.Error { .. }
}

test "a file that only looks like one to leave out is read" {
  name = each("a.b/c.py", "a.py/b.py", "rebuild/a.py", "build.py", "env/a.py", "a_pb2.py.py")
  append(".app/pyvenv.cfg", "")
  append(".app/{name}", "def f(): pass")
  functions = read_project(".app", ["build/", "*_pb2.py"])
  expect functions.map(function => function.identity.file) == [name]
}

test "a file counts as skipped only if it's there, and nothing else keeps it from being read" {
  present: List<Text> = [
    "a.py", "env/a.py", "env/a.txt", "env/a_pb2.py", "env/build/a.py", "env/.b/a.py",
  ]
  for name in present + ["pyvenv.cfg", "env/pyvenv.cfg"] { append("app/{name}", "") }
  absent: List<Text> = ["env/gone.py", "env/a.py/b.py", "", "/a.py", "../app/env/a.py", "env//a.py"]
  expect skipped_files("app", ["build/", "*_pb2.py"], present + absent).keys() == ["env/a.py"]
}

test "whatever the disk does, a skipped file isn't taken for a deleted one" {
  for name in ["a.py", "pyvenv.cfg"] { append("app/env/{name}", "") }
  simulate(() => {
    found = skipped_files("app", [], ["env/a.py"]) catch io.Error(_) { return }
    expect found.has("env/a.py")
  })
}

type Home = top | module | class
data Move { body: Body, from: Home, to: Home, is_renamed: Bool }
type Moves = List<Move> where it.size <= 8

fn write_function(home: Home, name: Str, body: Body, comments: [Comment]) {
  source = samples.with_comments(samples.function(name, body).source, comments)
  match home {
    :top => append("app/main.py", source)
    :module => append("app/lib/util.py", source)
    :class =>
      append("app/main.py", "class Home:\n" + source.lines().map(line => "\t{line}\n").join(""))
  }
}

fn first_name(name: Str) -> Str { name.trim_prefix("Home.").trim_prefix("renamed_") }

test "drawn functions keep their own allowances when they're moved, renamed and commented" (
  moves: Moves,
  comments: List<Comment>,
) {
  append("app/__init__.py", "")
  for i, move in moves { write_function(move.from, "f{i}", move.body, []) }
  first = start()

  Fs.files.retain((name, _) => name == "app/__init__.py")
  for i, move in reverse moves {
    write_function(
      move.to,
      if move.is_renamed { "renamed_f{i}" } else { "f{i}" },
      move.body,
      comments,
    )
  }

  verdicts = ratchet.review(first, read_project("app", [])).verdicts
  expect verdicts.size == first.functions.size and verdicts.size >= moves.size
  for verdict in verdicts {
    at = verdict.ancestor else panic("a function that only moved counts as new")
    (entry, now) = (first.functions[at], verdict.function.identity)
    expect entry.shape == now.shape and verdict.allowance == verdict.function.score()

    // Twins may take each other's places, as NOTES.md says.
    if first.functions.count(other => other.shape == now.shape) == 1 {
      expect first_name(entry.name) == first_name(now.name)
    }
  }
}

fn twin(name: Str) -> Text { "def {name}():\n if a: pass\n elif b: pass\n" }

// The second of two twins has had its allowance raised by hand.
fn allowances_of_twins(after: Str) -> List<Int> {
  Fs.files.clear()
  append("app/old.py", twin("f") + twin("g"))
  var first = start()
  first.functions[1].allowance = 4

  Fs.files.clear()
  append("app/new.py", after)
  ratchet.review(first, read_project("app", [])).verdicts.map(verdict => Int(verdict.allowance))
}

test "twins are told apart by a name, and otherwise pair in order" {
  expect allowances_of_twins(twin("g") + twin("f")) == [4, 2]
  expect allowances_of_twins(twin("g") + twin("x")) == [4, 2]
  expect allowances_of_twins(twin("x") + twin("y")) == [2, 4]
  expect allowances_of_twins(twin("y") + twin("x")) == [2, 4]
}

test "a renamed function doesn't take the allowance of a simpler one that only lacks its else" {
  (simple, complex, score) = each(
    ("def f():\n if a: b()\n elif c: d()\n", "def g():\n if a: b()\n else:\n  if c: d()\n", 4),
    ("def f():\n if a: b()\n", "def g():\n if a: b()\n else: ...\n", 2),
  )

  append("app/a.py", simple + complex)
  first = start()

  Fs.files.clear()
  append("app/a.py", complex.replace("def g", "def h"))
  expect ratchet.review(first, read_project("app", [])).verdicts[0].allowance == score
}
