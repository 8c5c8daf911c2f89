// Remembers numbers that a search has worked out more than once. It may forget any of them, but it
// never has a wrong one, since it compares whole keys.
//
// Many cores read a memo at once, so each notes what it finds, and the memo learns that afterward.

// A larger table gains next to nothing. The second limit is for a flute with many holes.
const most_slots = 4096
const most_key_words = 65_536

// Most keys come up only once, so a key is only stored once its fingerprint has been seen before.
const sightings_per_slot = 8

// A layout, and three words that say what's being asked about it.
pub type Key { centers: [Int], question: [u32; 3], hash: u32 }

pub fn Key.new(centers: [Int], question: [u32; 3]) -> Key {
  var hash: u64 = 0
  for word in question { hash = mixed(hash, word) }
  for center in centers { hash = mixed(hash, u64(center)) }
  Key { centers, question, hash: u32(hash >> 32) }
}

fn mixed(hash: u64, word: u64) -> u64 { (hash.rotate_left(23) ^ word) *% 0x9e37_79b9_7f4a_7c15 }

// One of `count` places, picked by a hash's high bits.
fn place(hash: u32, count: Size) -> Int { (Int(hash) * count) >> 32 }

// It's never 0, which marks an empty place.
fn fingerprint(hash: u32) -> u16 { u16.wrap(hash) | 1 }

pub type Memo {
  key_size: Size,
  fingerprints: List<u16>,  // For each slot. These save reading the keys that don't match.
  keys: List<u32>,
  values: List<F64>,
  sightings: List<u16>,
}

// Makes room for about `wanted` numbers.
pub fn Memo.new(hole_count: Size, wanted: Size) -> Memo {
  key_size = 3 + hole_count
  slots = max(min(wanted, min(most_slots, most_key_words / key_size)), 1)
  Memo {
    key_size,
    fingerprints: List.filled(slots, 0),
    keys: List.filled(slots * key_size, 0),
    values: List.filled(slots, 0.0),
    sightings: List.filled(slots * sightings_per_slot, 0),
  }
}

pub fn Memo.get(self, key: Key) -> F64? {
  slot = place(key.hash, @values.size)
  if @fingerprints[slot] != fingerprint(key.hash) { return none }
  stored = @keys.chunk(slot, @key_size)
  if stored[..3] != key.question[..] { return none }
  for i, center in key.centers {
    if stored[3 + i] != center { return none }
  }

  @values[slot]
}

// Nearly every descent has fewer new keys than this, and the memo can do without the rest.
const most_sighted = 15

// What one descent has found for a memo to learn. A batch keeps hundreds of these, so most of them
// have nothing on the heap.
pub type Findings {
  sighted: [u32; most_sighted] = [0; most_sighted],  // The hashes of keys that seem to be new.
  sighted_count: u8 = 0,
  repeated: List<u32> = [],  // For each of the others, its hash, its value's bits and the key.
} where sighted_count <= most_sighted

pub fn Findings.new() -> Findings { Findings {} }

pub fn Findings.note(edit self, memo: Memo, key: Key, value: F64) {
  if memo.sightings[place(key.hash, memo.sightings.size)] == fingerprint(key.hash) {
    @repeated.extend([key.hash, u32.wrap(value.bits()), u32(value.bits() >> 32)])
    @repeated.extend(key.question)
    for center in key.centers { @repeated.push(u32(center)) }
  } else if @sighted_count < most_sighted {
    @sighted[Int(@sighted_count)] = key.hash
    @sighted_count += 1
  }
}

pub fn Memo.learn(edit self, findings: Findings) {
  for hash in findings.sighted[..Int(findings.sighted_count)] {
    @sightings[place(hash, @sightings.size)] = fingerprint(hash)
  }

  for words in findings.repeated.chunks(3 + @key_size) {
    slot = place(words[0], @values.size)
    @fingerprints[slot] = fingerprint(words[0])
    @values[slot] = F64.from_bits(u64(words[1]) | (u64(words[2]) << 32))
    @keys.chunk(slot, @key_size).copy_from(words[3..])
  }
}
