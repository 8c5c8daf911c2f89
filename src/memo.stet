// Remembers numbers that a search has worked out more than once. It may forget any of them, but it
// never has a wrong one, since it compares whole keys.
//
// Many cores read a memo at once, so each notes what it finds, and the memo learns that afterward.

// The table takes up to this many words. A larger one gains next to nothing.
const most_words = 65_536

// Most keys come up only once, so a key is only stored once its fingerprint has been seen before.
const sightings_per_slot = 8

// A layout, and three words that say what's being asked about it.
pub type Key { centers: [Int], question: [u32; 3], hash: u64 }

pub fn Key.new(centers: [Int], question: [u32; 3]) -> Key {
  var hash: u64 = 0
  for word in question { hash = mixed(hash, word) }
  for center in centers { hash = mixed(hash, u64(center)) }
  Key { centers, question, hash }
}

fn mixed(hash: u64, word: u64) -> u64 { (hash.rotate_left(23) ^ word) *% 0x9e37_79b9_7f4a_7c15 }

// One of `count` places, picked by a hash's high bits.
fn place(hash: u64, count: Size) -> Int { Int(hash.mul_high(u64(count))) }

// It's never 0, which marks an empty place.
fn fingerprint(hash: u64) -> u16 { u16.wrap(hash >> 28) | 1 }

pub type Memo {
  key_size: Size,
  fingerprints: List<u16>,  // For each slot. These save reading the keys that don't match.
  keys: List<u32>,
  values: List<F64>,
  sightings: List<u16>,
}

// Makes room for about `wanted` numbers.
pub fn Memo.new(hole_count: Size, wanted: Size) -> Memo {
  key_size = 3 + hole_count
  slots = max(min(wanted, most_words / key_size), 1)
  Memo {
    key_size,
    fingerprints: List.filled(slots, 0),
    keys: List.filled(slots * key_size, 0),
    values: List.filled(slots, 0.0),
    sightings: List.filled(slots * sightings_per_slot, 0),
  }
}

pub fn Memo.get(self, key: Key) -> F64? {
  slot = place(key.hash, @values.size)
  if @fingerprints[slot] != fingerprint(key.hash) { return none }
  stored = @keys.chunk(slot, @key_size)
  if stored[..3] != key.question[..] { return none }
  for i, center in key.centers {
    if stored[3 + i] != center { return none }
  }

  @values[slot]
}

// What one core has found for a memo to learn.
pub type Findings {
  sighted: List<u64> = [],
  repeated: List<(u64, F64)> = [],  // Each one's hash and value.
  repeated_keys: List<u32> = [],
}

pub fn Findings.new() -> Findings { Findings {} }

pub fn Findings.note(edit self, memo: Memo, key: Key, value: F64) {
  if memo.sightings[place(key.hash, memo.sightings.size)] != fingerprint(key.hash) {
    @sighted.push(key.hash)
    return
  }

  @repeated.push((key.hash, value))
  @repeated_keys.extend(key.question)
  for center in key.centers { @repeated_keys.push(u32(center)) }
}

pub fn Memo.learn(edit self, findings: Findings) {
  for hash in findings.sighted { @sightings[place(hash, @sightings.size)] = fingerprint(hash) }
  for i, (hash, value) in findings.repeated {
    slot = place(hash, @values.size)
    (@fingerprints[slot], @values[slot]) = (fingerprint(hash), value)
    @keys.chunk(slot, @key_size).copy_from(findings.repeated_keys.chunk(i, @key_size))
  }
}
