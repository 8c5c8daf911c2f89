// Finds resonances with vector instructions, one fingering in each lane. plain.stet explains the
// method. Any change to the arithmetic has to be made in both, in the same order.
import ./acoustics { Fingering, Tube, are_on_tube }
import ./chart { Batch, batch_size }
import ./flute { Flute }
import ./plain
import ./route { Bore, Route, max_layouts, nudge }
import ./secant { Scratch }

// What's the same for every layout of one flute.
pub type Model {
  pub readonly design: read Flute,
  bore: Bore,
  batches: List<Batch>,
  note_count: Size,
}
  claim @bore.is_of(@design)

pub fn Model.new(design: Flute, fingerings: [Fingering]) -> Model {
  from design
  claim identical(result.design, design)

  batches = chart.batches(fingerings, design.holes.size)
  Model { design, bore: Bore(design), batches, note_count: fingerings.size }
}

// Whether the holes are between the mouth hole and the foot, even if one is nudged.
pub spec fn has_room_to_nudge(design: Flute, centers: [Int]) -> Bool {
  are_on_tube(design, centers) and every center in centers { center + nudge <= design.foot() }
}

// Returns the wavenumber of each fingering's resonance, or none where it wasn't found.
pub fn resonances(design: Flute, centers: [Int], fingerings: [Fingering]) -> List<F32?> {
  require centers.size == design.holes.size
  require fingerings.all(fingering => fingering.is_open.size == centers.size)
  require every center in centers { design.mouth.center < center <= design.length() - nudge }
  claim result.size == fingerings.size
  tested claim same as plain_resonances

  var scratch = Scratch.new()
  found = Model(design, fingerings).wavenumbers(edit scratch, centers, with_nudges: false)
  List.filled_by(fingerings.size, i => if found[i].is_nan() { none } else { found[i] })
}

fn plain_resonances(design: Flute, centers: [Int], fingerings: [Fingering]) -> List<F32?> {
  require centers.size == design.holes.size
  require fingerings.all(fingering => fingering.is_open.size == centers.size)
  require every center in centers { design.mouth.center < center <= design.length() - nudge }

  plain.resonances(Tube(design, centers), fingerings)
}

// A table with the wavenumber of each note's resonance, or NaN where it wasn't found. Its first
// line is for `centers`. With nudges, there's then a line for each hole, where that one is nudged.
pub fn Model.wavenumbers(
  self,
  edit scratch: Scratch,
  centers: [Int],
  with_nudges: Bool,
) -> List<F32> {
  proved require has_room_to_nudge(@design, centers)

  nudged_count = if with_nudges { centers.size } else { 0 }
  var found = List.filled((1 + nudged_count) * @note_count, F32(0))
  for first in 0..max(nudged_count, 1) by max_layouts - 1 {
    end = min(first + max_layouts - 1, nudged_count)
    together = Route(@design, @bore, centers, first, end)
    @solve(edit scratch, together, 0, edit found)
    if together.nudged.size == end - first { continue }

    for hole in first..end {
      if together.nudged.has(hole) { continue }
      var moved = copy centers
      moved[hole] += nudge
      @solve(edit scratch, Route(@design, @bore, moved), 1 + hole, edit found)
    }
  }

  found
}

// Fills in a line of the table for each of the route's layouts, with layout 0's at `first_line`.
fn Model.solve(self, edit scratch: Scratch, along: Route, first_line: Size, edit found: [F32]) {
  for batch in @batches {
    scratch.solve(@bore, along, batch)
    for layout in 0..=along.nudged.size {
      line = if layout == 0 { first_line } else { 1 + along.nudged[layout - 1] }
      at = line * @note_count + batch.first
      found[at..at + batch.size].copy_from(scratch.roots.chunk(layout, batch_size)[..batch.size])
    }
  }
}
