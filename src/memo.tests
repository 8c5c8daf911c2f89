// The question that's stored as these words.
fn in_words(iterations_left: u32, low: u32, high: u32) -> Question {
  Question { iterations_left, damping: joined(low, high) }
}

fn Memo.tell(edit self, key: Key, value: F64) {
  var findings = Findings.new()
  findings.note(self, key, value)
  @learn(findings)
}

test "a number is remembered once it has been found twice" {
  var memo = Memo(2, 100)
  key = Key([100, 200], in_words(1, 2, 3))
  memo.tell(key, 7.5)
  expect memo.get(key) is none
  memo.tell(key, 7.5)
  expect memo.get(key) == 7.5
}

test "a key doesn't get the number of another with the very same hash" {
  var memo = Memo(2, 100)
  key = Key([100, 200], in_words(1, 2, 3))
  for _ in 0..2 { memo.tell(key, 7.5) }
  expect memo.get(Key { ..key, centers: each([101, 200], [100, 201]) }) is none
  other = each(in_words(0, 2, 3), in_words(1, 0, 3), in_words(1, 2, 0))
  expect memo.get(Key { ..key, question: other }) is none
}

test "a crowded memo may forget, but is never wrong" (centers: List<u8>, room: u8) {
  var memo = Memo(1, room % 4)
  for center in centers {
    layout = [Int(center % 8)]
    key = Key(layout, in_words(0, 0, 0))
    expect (memo.get(key) else F64(layout[0])) == F64(layout[0])
    memo.tell(key, F64(layout[0]))
  }
}
