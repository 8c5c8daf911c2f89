// The fingering chart, as the vector code sees it.
import ./acoustics { Fingering }

// The fingerings that are solved together. There's a bit for each in a u32.
pub const batch_size = 32

pub data Batch {
  first: Size,  // Where its notes start in the chart.
  size: Size,
  target: [F32; batch_size],  // The intended wavenumbers.
  open_notes: List<u32>,      // For each hole, the fingerings that leave it open.
  // No secant step goes past twice its target, so a cone whose `half_turns` are at most this many
  // turns every lane's wave by a quarter of a cycle or less.
  short_cone: F32,
} where size <= batch_size

pub fn batches(fingerings: [Fingering], hole_count: Size) -> List<Batch> {
  List.filled_by(fingerings.size.ceil_div(batch_size), number => {
    first = number * batch_size
    notes = fingerings[first..].first_items(batch_size)
    var target = [notes[0].wavenumber; batch_size], open_notes = List.filled(hole_count, u32(0))
    for i, note in notes {
      target[i] = note.wavenumber
      for hole, edit bits in open_notes { bits |= u32(note.is_open[hole]) << i }
    }

    var highest = F32(0)
    for k in target { highest = highest.max_ignoring_nan(k.abs()) }
    Batch { first, size: notes.size, target, open_notes, short_cone: 0.24 / highest }
  })
}

// A lane's slot says which of a route's layouts and which of a batch's notes it's solving.
pub inline fn slot_of(layout: Int, note: Int) -> u32 { u32(layout * batch_size + note) }
pub inline fn layout_of(slot: u32) -> u32 { slot / batch_size }
pub inline fn note_of(slot: u32) -> u32 { slot % batch_size }
