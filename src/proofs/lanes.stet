// Why the slots' roots end up in the right places of a table.
part of lanes

spec fn line_of(along: Route, first_line: Int, layout: Int) -> Int {
  if 0 < layout <= along.nudged.size { 1 + along.nudged[layout - 1] } else { first_line }
}

spec fn Model.has_root(self, found: [F32], centers: [Int], i: Int) -> Bool {
  0 <= i < found.size and identical(found[i], root_in_table(@design, centers, @fingerings, i))
}

// Whether the first `count` roots of a line have been filled in.
spec fn Model.has_roots(self, found: [F32], centers: [Int], line: Int, count: Int) -> Bool {
  every i in line * @note_count..line * @note_count + count { @has_root(found, centers, i) }
}

spec fn Model.has_line(self, found: [F32], centers: [Int], line: Int) -> Bool {
  @has_roots(found, centers, line, @note_count)
}

proof fn slot_is_in_table(
  model: Model,
  along: Route,
  centers: [Int],
  number: Int,
  layout: Int,
  line: Int,
  note: Int,
) {
  require 0 <= number < model.batches.size, 0 <= layout, 0 <= line

  spec batch = model.batches[number]

  require 0 <= note < batch.size
  require identical(
    model.bore.chain(along.legs, layout),
    body_of(model.design, with_nudge(centers, line - 1)),
  )

  spec slot = layout * batch_size + note
  claim identical(
    secant.root_in(model.bore, along, batch, slot),
    root_in_table(
      model.design,
      centers,
      model.fingerings,
      line * model.note_count + batch.first + note,
    ),
  )

  prove batch.starts_at(model.fingerings, number * batch_size)
}
