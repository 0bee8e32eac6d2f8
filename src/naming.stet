// How a name is printed, and how the user can give it back. Whatever the tool prints as a file or a
// place has to be accepted as one, so printing and accepting both go through `printed`.
import printf
import ./baseline { Baseline }

// A file's name may hold anything, even a line break or a terminal's escapes.
pub fn printed(text: Str) -> Text { printf.replace_control_chars(text) }

// A file or a place can be given as it is, or as it's printed.
pub fn spellings(name: Str) -> List<Text> { [name, printed(name)] }

pub data UnknownFiles { names: List<Text> }

// The files that these names stand for, among those that are read or have entries.
pub fn named_files(names: [Text], sources: [Text], baseline: Baseline) -> Set<Text> {
  claim if succeeds {
    every file in result {
      names.has(file) or names.has(printf.replace_control_chars(file))
    }
  }

  known = Set.of(sources + baseline.files()).keys()
  valid = Set.of(known.flat_map(file => spellings(file)))
  wrong = names.filter(name => not valid.has(name))
  if not wrong.is_empty() { fail UnknownFiles { names: Set.of(wrong).keys() } }

  given = Set.of(names)
  Set.of(known.filter(file => spellings(file).any(name => given.has(name))))
}
