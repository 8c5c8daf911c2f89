// Lemmas about how a memo's keys are laid out.
part of memo

proof fn chunks_are_apart(a: Int, b: Int, size: Int) {
  require size >= 0
  claim a == b or a * size + size <= b * size or b * size + size <= a * size
}

// Findings that have one more record at their end have just that one more fact.
proof fn adds_one(was: Findings, now: Findings, key: Key, value: F64) {
  spec holes = key.centers.size
  spec start = was.repeated.size

  require was.are_for(holes),
    now.repeated.size == start + centers_at + holes,
    now.repeated[..start] == was.repeated
  require identical(
    joined(now.repeated[start + value_at], now.repeated[start + value_at + 1]),
    value,
  )
  require every i in 0..question_size {
    now.repeated[start + key_at + i] == key.question.words()[i]
  }

  require every i, center in key.centers { now.repeated[start + centers_at + i] == center }

  claim now.are_for(holes)
  claim every fact: Fact {
    if now.has(holes, fact) { was.has(holes, fact) or fact.says(key, value) }
  }
}
