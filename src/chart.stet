// The fingering chart, as the vector code sees it.
import ./acoustics { Fingering }

// The fingerings that are solved together. There's a bit for each in a u32.
pub const batch_size = 32

pub type Batch {
  pub readonly first: Size,  // Where its notes start in the chart.
  pub readonly size: Size,
  pub readonly target: [F32; batch_size],  // The intended wavenumbers.
  pub readonly open_notes: List<u32>,      // For each hole, the fingerings that leave it open.
  // No secant step goes past twice its target, so a cone whose `half_turns` are at most this many
  // turns every lane's wave by a quarter of a cycle or less.
  pub readonly short_cone: F32,
} where size <= batch_size
  claim every k in @target { suits(@short_cone, k) }

pub spec fn has_note(bits: u32, note: Int) -> Bool {
  0 <= note < batch_size and bits & (u32(1) << note) != 0
}

pub spec fn Batch.is_open(self, note: Int) -> [Bool] {
  @open_notes.map(bits => has_note(bits, note))
}

pub spec fn suits(short_cone: F32, target: F32) -> Bool {
  short_cone < 0.0
    or (1e-6 <= target <= 10.0 and 0.0 <= short_cone <= 1e6 and short_cone * target <= 0.241)
}

pub spec fn Batch.starts_at(self, fingerings: [Fingering], first: Int) -> Bool {
  0 <= first
    and @first == first
    and @size == min(batch_size, fingerings.size - first)
    and every note in 0..@size {
      fingering = fingerings[first + note]
      identical(@target[note], fingering.wavenumber) and @is_open(note) == fingering.is_open
    }
}

pub spec fn are_batches_of(batches: [Batch], fingerings: [Fingering]) -> Bool {
  batches.size == fingerings.size.ceil_div(batch_size)
    and every number, batch in batches { batch.starts_at(fingerings, number * batch_size) }
}

pub fn batches(fingerings: [Fingering], hole_count: Size) -> List<Batch> {
  require fingerings.all(fingering => fingering.is_open.size == hole_count)
  claim are_batches_of(result, fingerings)

  List.filled_by(fingerings.size.ceil_div(batch_size), number => {
    Batch(fingerings, number * batch_size, hole_count)
  })
}

fn Batch.new(fingerings: [Fingering], first: Size, hole_count: Size) -> Batch {
  require first < fingerings.size
  claim if fingerings.all(each => each.is_open.size == hole_count) {
    result.starts_at(fingerings, first)
  }

  notes = fingerings[first..].first_items(batch_size)
  var target = [notes[0].wavenumber; batch_size]
  for i, note in notes { target[i] = note.wavenumber }
  open_notes = List.filled_by(hole_count, hole => notes_that_open(notes, hole))
  Batch { first, size: notes.size, target, open_notes, short_cone: short_cone_for(target) }
}

fn notes_that_open(notes: [Fingering], hole: Size) -> u32 {
  require notes.size <= batch_size
  claim every i, note in notes { has_note(result, i) == (note.is_open.get(hole) == true) }

  var bits: u32 = 0
  for i, note in notes {
    invariant every j in 0..batch_size {
      has_note(bits, j) == (j < i and notes[j].is_open.get(hole) == true)
    }

    bits |= u32(note.is_open[hole]) << i
  }

  bits
}

// Every audible pitch is well within this range, outside which no cone counts as short.
fn short_cone_for(target: [F32; batch_size]) -> F32 {
  claim every k in target { suits(result, k) }

  var highest: F32 = 1e-6
  for i, k in target {
    invariant 1e-6 <= highest <= 10.0 and every j in 0..i { 1e-6 <= target[j] <= highest }

    if not (1e-6 <= k <= 10.0) { return -1.0 }
    if k > highest { highest = k }
  }

  0.24 / highest
}

// A lane's slot says which of a route's layouts and which of a batch's notes it's solving.
pub inline fn slot_of(layout: Int, note: Int) -> u32 { u32(layout * batch_size + note) }
pub inline fn layout_of(slot: u32) -> u32 { slot / batch_size }
pub inline fn note_of(slot: u32) -> u32 { slot % batch_size }
