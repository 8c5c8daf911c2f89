// Remembers numbers that a search has worked out more than once. It may forget any of them, but it
// never has a wrong one, since it compares whole keys.
//
// Many cores read a memo at once, so each notes what it finds, and the memo learns that afterward.
part proofs/memo

// A larger table gains next to nothing. The second limit is for a flute with many holes.
const most_slots = 4096
const most_key_words = 65_536

// Most keys come up only once, so a key is only stored once its fingerprint has been seen before.
const sightings_per_slot = 8

// Keys are packed into 32-bit words, so that many fit in one list whatever the number of holes. A
// key is its question's words, and then a word for each hole.
const question_size = 3

// A record in `Findings.repeated` is a key's hash, the two halves of its number, and then the key.
const hash_at = 0
const value_at = 1
const key_at = 3
const centers_at = key_at + question_size

// The low and the high half of a number's bits.
fn split(value: F64) -> (u32, u32) {
  claim identical(joined(result.0, result.1), value)

  (u32.wrap(value.bits()), u32(value.bits() >> 32))
}

fn joined(low: u32, high: u32) -> F64 { F64.from_bits(u64(low) | (u64(high) << 32)) }

// Asks for the cost at which a descent from some layout ends. That depends on nothing else.
pub data Question { iterations_left: u32, damping: F64 }

fn Question.words(self) -> [u32; question_size] {
  (low, high) = split(@damping)
  [@iterations_left, low, high]
}

// A layout, and what's being asked about it.
pub type Key { pub readonly centers: [Int], pub readonly question: Question, hash: u32 }

// A key and its number, for claims about what's remembered.
pub data Fact { centers: List<Int>, question: Question, value: F64 }

pub spec fn Fact.says(self, key: Key, value: F64) -> Bool {
  @centers == key.centers and identical(@question, key.question) and identical(@value, value)
}

// Whether this fact's key is stored at `at`.
spec fn Fact.has_key_in(self, words: [u32], at: Int) -> Bool {
  0 <= at <= words.size - question_size - @centers.size
    and (every i in 0..question_size { words[at + i] == @question.words()[i] })
    and every i, center in @centers { words[at + question_size + i] == center }
}

pub fn Key.new(centers: [Int], question: Question) -> Key {
  claim result.centers == centers and identical(result.question, question)

  var hash: u64 = 0
  for word in question.words() { hash = mixed(hash, word) }
  for center in centers { hash = mixed(hash, u64(center)) }
  Key { centers, question, hash: u32(hash >> 32) }
}

fn mixed(hash: u64, word: u64) -> u64 { (hash.rotate_left(23) ^ word) *% 0x9e37_79b9_7f4a_7c15 }

// One of `count` places, picked by a hash's high bits.
fn place(hash: u32, count: Size) -> Int { (Int(hash) * count) >> 32 }

// It's never 0, which marks an empty place.
fn fingerprint(hash: u32) -> u16 { u16.wrap(hash) | 1 }

pub type Memo {
  key_size: Size,
  fingerprints: List<u16>,  // For each slot. These save reading the keys that don't match.
  keys: List<u32>,
  values: List<F64>,
  sightings: List<u16>,
}
  claim @fingerprints.size == @values.size and @keys.size == @values.size * @key_size

pub spec fn Memo.hole_count(self) -> Int { @key_size - question_size }

spec fn Memo.has_in(self, slot: Int, fact: Fact) -> Bool {
  0 <= slot < min(@values.size, @fingerprints.size)
    and @fingerprints[slot] != 0
    and fact.has_key_in(@keys, slot * @key_size)
    and identical(@values[slot], fact.value)
}

pub spec fn Memo.has(self, fact: Fact) -> Bool {
  fact.centers.size == @hole_count() and any slot in 0..@values.size { @has_in(slot, fact) }
}

// Makes room for about `wanted` numbers.
pub fn Memo.new(hole_count: Size, wanted: Size) -> Memo {
  claim result.hole_count() == hole_count and every fact: Fact { not result.has(fact) }

  key_size = question_size + hole_count
  slots = max(min(wanted, min(most_slots, most_key_words / key_size)), 1)
  Memo {
    key_size,
    fingerprints: List.filled(slots, 0),
    keys: List.filled(slots * key_size, 0),
    values: List.filled(slots, 0.0),
    sightings: List.filled(slots * sightings_per_slot, 0),
  }
}

pub fn Memo.get(self, key: Key) -> F64? {
  require question_size + key.centers.size == @key_size
  claim every fact: Fact {
    if result is some(value) and fact.says(key, value) { @has(fact) }
  }

  slot = place(key.hash, @values.size)
  if @fingerprints[slot] != fingerprint(key.hash) { return none }
  stored = @keys.chunk(slot, @key_size)
  if stored[..question_size] != key.question.words()[..] { return none }
  for i, center in key.centers {
    if stored[question_size + i] != center { return none }
  }

  @values[slot]
}

// Nearly every descent has fewer new keys than this, and the memo can do without the rest.
const most_sighted = 15

// What one descent has found for a memo to learn. A batch keeps hundreds of these, so most of them
// have nothing on the heap.
pub type Findings {
  sighted: [u32; most_sighted] = [0; most_sighted],  // The hashes of keys that seem to be new.
  sighted_count: u8 = 0,
  repeated: List<u32> = [],  // A record for each of the others.
} where sighted_count <= most_sighted

spec fn Findings.has_at(self, number: Int, fact: Fact) -> Bool {
  at = number * (centers_at + fact.centers.size)
  0 <= at
    and fact.has_key_in(@repeated, at + key_at)
    and identical(joined(@repeated[at + value_at], @repeated[at + value_at + 1]), fact.value)
}

pub spec fn Findings.are_for(self, hole_count: Int) -> Bool {
  hole_count >= 0 and @repeated.size % (centers_at + hole_count) == 0
}

pub spec fn Findings.has(self, hole_count: Int, fact: Fact) -> Bool {
  fact.centers.size == hole_count
    and any number in 0..@repeated.size / (centers_at + fact.centers.size) { @has_at(number, fact) }
}

pub fn Findings.new() -> Findings {
  claim every hole_count: Size {
    result.are_for(hole_count) and every fact: Fact { not result.has(hole_count, fact) }
  }

  Findings {}
}

pub fn Findings.note(edit self, memo: Memo, key: Key, value: F64) {
  spec holes = key.centers.size
  require @repeated.size % (centers_at + key.centers.size) == 0
  claim @are_for(holes)
  claim every fact: Fact {
    if @has(holes, fact) { (old self).has(holes, fact) or fact.says(key, value) }
  }

  if memo.sightings[place(key.hash, memo.sightings.size)] == fingerprint(key.hash) {
    (low, high) = split(value)
    @repeated.extend([key.hash, low, high])
    @repeated.extend(key.question.words())
    for center in key.centers { @repeated.push(u32(center)) }
    proof adds_one(old self, self, key, value)
  } else if @sighted_count < most_sighted {
    @sighted[Int(@sighted_count)] = key.hash
    @sighted_count += 1
  }
}

// Whatever it knows afterward, it knew before or was told.
pub fn Memo.learn(edit self, findings: Findings) {
  require findings.repeated.size % (key_at + @key_size) == 0
  claim @hole_count() == (old self).hole_count()
  claim every fact: Fact {
    if @has(fact) { (old self).has(fact) or findings.has(@hole_count(), fact) }
  }

  for hash in findings.sighted[..Int(findings.sighted_count)] {
    @sightings[place(hash, @sightings.size)] = fingerprint(hash)
  }

  for number in 0..findings.repeated.size / (key_at + @key_size) {
    invariant every fact: Fact {
      if @has(fact) { (old self).has(fact) or findings.has(@hole_count(), fact) }
    }

    spec before = self
    record = findings.repeated.chunk(number, key_at + @key_size)
    slot = place(record[hash_at], @values.size)
    @fingerprints[slot] = fingerprint(record[hash_at])
    @values[slot] = joined(record[value_at], record[value_at + 1])
    @keys.chunk(slot, @key_size).copy_from(record[key_at..])
    prove every fact: Fact {
      every each in 0..@values.size {
        if fact.centers.size == @hole_count() and @has_in(each, fact) {
          if each == slot { findings.has_at(number, fact) } else { before.has_in(each, fact) }
        }
      }
    } by {
      chunks_are_apart(each, slot, @key_size)
    }
  }
}
