// A small fingerprint of a function's structure, by which it's recognized under another name.
// Baselines hold these, so the way that they're worked out mustn't change.
import fnv
import splitmix

const slots = 96
const words_per_phrase = 3

// `digest` tells whether two structures are the same. `sketch` is a MinHash of the structure's
// phrases: two sketches agree in about the same share of their slots as the share of phrases that
// the structures have in common.
pub data Shape { digest: [u8; 8], sketch: [u8; slots] }

pub fn Shape.of(structure: Str) -> Shape {
  var lowest = [u64.max_value(); slots]
  for phrase in phrases(structure) {
    var state = phrase
    for edit slot in lowest { slot = min(slot, splitmix.next(edit state)) }
  }

  // One byte of each is enough, since two that differ then agree only once in 256 times.
  var sketch = [u8(0); slots]
  for slot, hash in lowest { sketch[slot] = u8.wrap(hash) }
  Shape { digest: fnv.hash_64(structure).be_bytes(), sketch }
}

// A body that's only `...` has no words in its structure.
const stub_digest: [u8; 8] = Shape.of("").digest

pub fn Shape.is_stub(self) -> Bool { @digest == stub_digest }

// Hashes each run of neighboring words. A phrase gets a new hash each time it recurs, so that ten
// copies of a statement don't look like one.
fn phrases(structure: Str) -> List<u64> {
  words = structure.words().map(word => fnv.hash_64(word))
  var hashes = List<u64>(), states = Map<u64, u64>()
  for end in 1..=words.size {
    var phrase = u64(0)
    for word in words[..end].last_items(words_per_phrase) { phrase = splitmix.mix(phrase ^ word) }
    hashes.push(splitmix.next(edit states.get_or_insert(phrase, phrase)))
  }

  hashes
}

// The share of the slots in which two sketches agree, as a percentage that's rounded down.
pub spec fn likeness(one: Shape, other: Shape) -> Int {
  claim 0 <= result <= 100

  range_list(0, slots).count(slot => one.sketch[slot] == other.sketch[slot]) * 100 / slots
}

pub proof fn likeness_is_mutual(one: Shape, other: Shape) {
  about likeness(one, other)
  claim likeness(one, other) == likeness(other, one)
}

pub fn Shape.percent_alike(self, other: Shape) -> Int {
  claim result == likeness(self, other)

  var agreeing = u8(0)
  for slot in 0..slots {
    if @sketch[slot] == other.sketch[slot] { agreeing += 1 }
  }

  Int(agreeing) * 100 / slots
}
