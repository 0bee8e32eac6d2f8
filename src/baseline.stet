// The saved allowances. The file is meant to be committed, so it has one function on each line.
import glob
import json { Json }
import ./grants { Grants }
import ./pairing { Identity }
import ./shape { Shape }

pub type Points = Int where it >= 0, "can't be negative"
pub type Pattern = Text where glob.GitPattern.parse(it) is not none, "isn't a valid pattern"

pub data Policy is Json {
  limit: Points,  // the allowance of a function that descends from none in the baseline
  floor: Points,  // no allowance is tightened below this
  exclude: List<Pattern>,
}

pub data Entry {
  file: Text,
  name: Text,
  allowance: Points,
  grants: Grants = [],  // may reach above an allowance that was lowered by hand
  shape: Shape,
}

pub Entry is Json { omits_defaults = true }

pub data Baseline { policy: Policy, functions: List<Entry> }
pub Baseline is Json { is_saved = true }

pub fn Entry.of(function: Identity, allowance: Points, held: Grants = []) -> Entry {
  Entry {
    file: function.file,
    name: function.name,
    allowance,
    grants: grants.left_at(held, allowance),
    shape: function.shape,
  }
}

pub fn Entry.identity(self) -> Identity { Identity { file: @file, name: @name, shape: @shape } }

// The files that have entries, each once.
pub fn Baseline.files(self) -> List<Text> { Set.of(@functions.map(entry => entry.file)).keys() }

pub fn Baseline.decode(saved: [u8]) -> Baseline { json.decode_saved<Baseline>(saved) }

pub fn Baseline.encode(self) -> Text {
  entries = @functions.map(entry => "\n    {json.encode(entry)}").join(",")
  "\{\n  \"policy\": {json.encode(@policy)},\n  \"functions\": [{entries}\n  ]\n}\n"
}
