// Finds resonances with vector instructions, one fingering in each lane. plain.stet explains the
// method. Any change to the arithmetic has to be made in both, in the same order.
part proofs/lanes

import ./acoustics { Fingering, Tube, are_on_tube, body_of }
import ./chart { Batch, batch_size }
import ./flute { Flute }
import ./plain
import ./reference { Problem, is_table, root_at, root_in_table, unless_nan }
import ./route { Bore, Route, max_layouts, nudge, with_nudge }
import ./secant { Scratch }

// What's the same for every layout of one flute.
pub type Model {
  pub readonly design: read Flute,
  pub readonly fingerings: ProofOnly<List<Fingering>>,
  bore: Bore,
  batches: List<Batch>,
  note_count: Size,
}
  claim @bore.is_of(@design)
  claim chart.are_batches_of(@batches, @fingerings) and @note_count == @fingerings.size

pub fn Model.new(design: Flute, fingerings: [Fingering]) -> Model {
  from design
  claim identical(result.design, design) and identical(result.fingerings[..], fingerings)

  batches = chart.batches(fingerings, design.holes.size)
  Model {
    design,
    fingerings: proof_only(fingerings),
    bore: Bore(design),
    batches,
    note_count: fingerings.size,
  }
}

// Whether the holes are between the mouth hole and the foot, even if one is nudged.
pub spec fn has_room_to_nudge(design: Flute, centers: [Int]) -> Bool {
  are_on_tube(design, centers) and every center in centers { center + nudge <= design.foot() }
}

// Returns the wavenumber of each fingering's resonance, or none where it wasn't found.
pub fn resonances(design: Flute, centers: [Int], fingerings: [Fingering]) -> List<F32?> {
  require centers.size == design.holes.size
  require fingerings.all(fingering => fingering.is_open.size == centers.size)
  require every center in centers { design.mouth.center < center <= design.length() - nudge }
  claim result.size == fingerings.size
  claim every i, fingering in fingerings {
    identical(result[i], unless_nan(root_at(design, centers, fingering)))
  }

  claim if plain_resonances(design, centers, fingerings) returns plainly {
    identical(result, plainly)
  }

  // The claims above are about calls that return. This one also looks for a panic.
  tested claim same as plain_resonances

  var scratch = Scratch.new()
  found = Model(design, fingerings).wavenumbers(edit scratch, centers, with_nudges: false)
  prove every i, fingering in fingerings {
    identical(found[i], root_at(design, centers, fingering))
  } by {
    reference.place_in_table(design, centers, fingerings, 0, i)
  }

  List.filled_by(fingerings.size, i => if found[i].is_nan() { none } else { found[i] })
}

fn plain_resonances(design: Flute, centers: [Int], fingerings: [Fingering]) -> List<F32?> {
  require centers.size == design.holes.size
  require fingerings.all(fingering => fingering.is_open.size == centers.size)
  require every center in centers { design.mouth.center < center <= design.length() - nudge }
  claim result.size == fingerings.size
  claim every i, fingering in fingerings {
    identical(result[i], unless_nan(root_at(design, centers, fingering)))
  }

  plain.resonances(Tube(design, centers), fingerings)
}

// A table with the wavenumber of each note's resonance, or NaN where it wasn't found. Its first
// line is for `centers`. With nudges, there's then a line for each hole, where that one is nudged.
pub fn Model.wavenumbers(
  self,
  edit scratch: Scratch,
  centers: [Int],
  with_nudges: Bool,
) -> List<F32> {
  proved require has_room_to_nudge(@design, centers)
  claim is_table(result, @design, centers, @fingerings, with_nudges)

  nudged_count = if with_nudges { centers.size } else { 0 }
  var found = List.filled((1 + nudged_count) * @note_count, F32(0))
  for group in 0..max(nudged_count, 1).ceil_div(max_layouts - 1) {
    invariant every line in 0..=min(group * (max_layouts - 1), nudged_count) {
      group == 0 or @has_line(found, centers, line)
    }

    first = group * (max_layouts - 1)
    end = min(first + max_layouts - 1, nudged_count)
    together = Route(@design, @bore, centers, first, end)
    @solve(edit scratch, together, centers, 0, edit found)
    if together.nudged.size == end - first { continue }

    for hole in first..end {
      invariant every line in 0..=hole { @has_line(found, centers, line) }
      invariant every each in together.nudged { @has_line(found, centers, 1 + each) }

      if together.nudged.has(hole) { continue }
      var moved = copy centers
      moved[hole] += nudge
      @solve(edit scratch, Route(@design, @bore, moved), centers, 1 + hole, edit found)
    }
  }

  prove every i in 0..found.size { @has_root(found, centers, i) } by {
    prove @has_line(found, centers, i / @note_count)
  }

  found
}

// Fills in a line of the table for each of the route's layouts, with layout 0's at `first_line`.
fn Model.solve(
  self,
  edit scratch: Scratch,
  along: Route,
  _centers: [Int],
  first_line: Size,
  edit found: [F32],
) {
  proved require every layout in 0..=along.nudged.size {
    line = line_of(along, first_line, layout)
    line >= 0
      and identical(
        @bore.chain(along.legs, layout),
        body_of(@design, with_nudge(_centers, line - 1)),
      )
  }

  claim @has_line(found, _centers, first_line)
    and every hole in along.nudged { @has_line(found, _centers, 1 + hole) }
  claim every line: Int {
    if @has_line(old found, _centers, line) { @has_line(found, _centers, line) }
  }

  for number, batch in @batches {
    invariant every each in 0..=along.nudged.size {
      @has_roots(
        found,
        _centers,
        line_of(along, first_line, each),
        min(number * batch_size, @note_count),
      )
    }

    scratch.solve(@bore, along, batch)
    for layout in 0..along.nudged.size + 1 {
      invariant every each in 0..=along.nudged.size {
        done = batch.first + if each < layout { batch.size } else { 0 }
        @has_roots(found, _centers, line_of(along, first_line, each), done)
      }

      line = if layout == 0 { first_line } else { 1 + along.nudged[layout - 1] }
      at = line * @note_count + batch.first
      found[at..at + batch.size].copy_from(scratch.roots.chunk(layout, batch_size)[..batch.size])
      prove every i in at..at + batch.size { @has_root(found, _centers, i) } by {
        slot_is_in_table(self, along, _centers, number, layout, line, i - at)
      }
    }
  }

  prove line_of(along, first_line, 0) == first_line
}
