// Finds a project's Python files, and reads their functions.
//
// A file can go unread in two ways. It's *ignored* if it's hidden or excluded, which its name alone
// shows. Otherwise it's *skipped* if it's behind a pyvenv.cfg or a symbolic link.
import glob
import io
import ./baseline { Pattern }
import ./pairing { Identity }
import ./ratchet { Function }
import ./shape { Shape }
import ./syntax { InvalidSource, Syntax }

pub data InvalidFile { name: Text, reason: InvalidSource }
pub data InvalidFiles { files: List<InvalidFile> }

pub fn read_file(path: Path, name: Str) -> List<Function> {
  claim if succeeds {
    any io.read(from, _) returned source {
      from == path
        and any Syntax.outlines(parsed) returned outlines {
          parsed == source and result.size == outlines.size and every i, outline in outlines {
            result[i].identity.full_name() == (name, outline.name)
              and result[i].identity.shape == Shape.of(outline.structure)
              and result[i].marks == outline.marks
          }
        }
    }
  }

  outlines = Syntax.outlines(io.read(path)) catch InvalidSource(reason) {
    fail InvalidFiles { files: [InvalidFile { name, reason }] }
  }

  outlines.map(outline => Function {
    identity: Identity { file: name, name: outline.name, shape: Shape.of(outline.structure) },
    line: outline.line,
    marks: outline.marks,
  })
}

// Gives every function of the project, or fails.
pub fn read_project(folder: Path, exclude: [Pattern]) -> List<Function> {
  claim if succeeds {
    read_file never failed and any python_files(searched, excluded) returned files {
      searched == folder
        and excluded == exclude
        and every file in files { read_file(file.path, file.name) returned _ }
    }
  }

  claim if succeeds {
    every read_file(_, _) returned found {
      every function in found { result.has(function) }
    }
  }

  read_files(python_files(folder, exclude))
}

// Gives every function or fails. If it went on without a file, a check could miss an offender, and
// an update would drop that file's allowances.
pub fn read_files(listed: [io.WalkEntry]) -> List<Function> {
  claim if succeeds {
    read_file never failed and every file in listed { read_file(file.path, file.name) returned _ }
  }

  claim if succeeds {
    every read_file(_, _) returned found {
      every function in found { result.has(function) }
    }
  }

  var functions = List<Function>(), invalid = List<InvalidFile>()
  for done, file in listed {
    invariant if invalid.is_empty() {
      read_file never failed
        and every k in 0..done { read_file(listed[k].path, listed[k].name) returned _ }
    }

    functions.append(read_file(file.path, file.name)) catch InvalidFiles(e) {
      invalid.extend(e.files)
    }
  }

  if not invalid.is_empty() { fail InvalidFiles { files: invalid } }
  functions
}

// Those of these files that are there, and would be read but for a pyvenv.cfg or a symbolic link.
pub fn skipped_files(folder: Path, exclude: [Pattern], names: [Text]) -> Set<Text> {
  patterns = parse_patterns(exclude)
  Set.of(names.filter(name => {
    // A baseline that's edited by hand can have any name, even one outside the project.
    path = folder.inside(name) else return false
    parents = folders_above(name)
    is_source_name(name, patterns)
      and not parents.any(parent => is_ignored(parent, true, patterns))
      and may_be_file(path)
      and (parents.any(parent => is_link(folder, parent) or is_virtual_environment(folder, parent))
        or is_link(folder, name))
  }))
}

// For a/b/c.py, these are a and a/b.
fn folders_above(name: Str) -> List<Text> {
  var folders = List<Text>()
  for at, byte in name.bytes {
    if byte == '/' { folders.push(name[..at]) }
  }

  folders
}

// This program can't look behind a link that leaves the project. It takes the file to be there, or
// such a link would hide code from an audit. `:invalid` is for links that go round in a circle.
fn may_be_file(path: Path) -> Bool {
  found = io.stat(path) catch e {
    if e.reason is not :denied | :invalid { fail e }
    return e.reason is :denied
  }

  found is some(stat) and stat.kind is :file
}

fn parse_patterns(exclude: [Pattern]) -> List<glob.GitPattern> {
  exclude.map(text => glob.GitPattern.parse(text) else panic("a Pattern always parses"))
}

// The files to read, in the order of their names.
pub fn python_files(folder: Path, exclude: [Pattern]) -> List<io.WalkEntry> {
  patterns = parse_patterns(exclude)
  entries = io.walk(folder, below => {
    not is_ignored(below, true, patterns) and not is_virtual_environment(folder, below)
  })

  entries.filter(entry => entry.stat.kind is :file and is_source_name(entry.name, patterns))
}

fn is_source_name(name: Str, patterns: [glob.GitPattern]) -> Bool {
  name.ends_with(".py") and not is_ignored(name, false, patterns)
}

fn is_ignored(name: Str, is_folder: Bool, patterns: [glob.GitPattern]) -> Bool {
  is_hidden = name.starts_with(".") or name.contains("/.")
  is_hidden or patterns.any(pattern => pattern.matches(name, is_folder))
}

fn is_virtual_environment(folder: Path, below: Str) -> Bool {
  io.exists(folder.inside("{below}/pyvenv.cfg") else panic("the name is inside its folder"))
}

fn is_link(folder: Path, below: Str) -> Bool {
  path = folder.inside(below) else panic("the name is inside its folder")
  io.stat_no_follow(path) is some(stat) and stat.kind is :link
}
