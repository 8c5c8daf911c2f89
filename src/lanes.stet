// Finds resonances with vector instructions, one fingering in each lane. plain.stet explains the
// method. Any change to the arithmetic has to be made in both, in the same order.
import cpu/simd512
import ./acoustics { Fingering, Tube }
import ./flute { Flute }
import ./plain { first_point, max_steepness, max_steps, max_turn, reach, run_size, tolerance }
import ./route { Bore, Route, Span }
import ./trig
import ./wave { Row, Turns, Waves, width }

// The fingerings that are solved together. There's a bit for each in a u32.
pub const batch_size = 32

pub data Batch {
  size: Size,
  target: [F32; batch_size],  // The intended wavenumbers.
  open_notes: List<u32>,      // For each hole, the fingerings that leave it open.
} where size <= batch_size

pub fn batches(fingerings: [Fingering], hole_count: Size) -> List<Batch> {
  fingerings.chunks(batch_size).map(notes => {
    var target = [notes[0].wavenumber; batch_size], open_notes = List.filled(hole_count, u32(0))
    for i, note in notes {
      target[i] = note.wavenumber
      for hole, edit bits in open_notes { bits |= u32(note.is_open[hole]) << i }
    }

    Batch { size: notes.size, target, open_notes }
  })
}

// Returns the wavenumber of each fingering's resonance, or none where it wasn't found.
pub fn resonances(design: Flute, centers: [Int], fingerings: [Fingering]) -> List<F32?> {
  require centers.size == design.holes.size
  require fingerings.all(fingering => fingering.is_open.size == centers.size)
  claim result.size == fingerings.size
  tested claim same as plain_resonances

  bore = Bore(design)
  found = solve_all(bore, Route(design, bore, centers), batches(fingerings, centers.size))
  List.filled_by(fingerings.size, i => found[i])
}

fn plain_resonances(design: Flute, centers: [Int], fingerings: [Fingering]) -> List<F32?> {
  require centers.size == design.holes.size
  require fingerings.all(fingering => fingering.is_open.size == centers.size)

  plain.resonances(Tube(design, centers), fingerings)
}

pub fn solve_all(bore: Bore, route: Route, chart: [Batch]) -> List<F32?> {
  var found = List<F32?>()
  for batch in chart {
    roots = if batch.size <= width {
      secant<1>(bore, route, batch)
    } else {
      secant<2>(bore, route, batch)
    }

    for root in roots[..batch.size] {
      found.push(if root.is_nan() { none } else { root })
    }
  }

  found
}

// Steps every lane until the last has finished. A lane that finds no resonance is left as NaN.
simd fn secant<rows>(bore: Bore, route: Route, batch: Batch) -> [F32; batch_size] {
  simd512.enable()
  stride = max_turn / bore.ends.phase_length
  steepest = max_steepness * bore.ends.phase_length
  var low = wave.filled<rows>(0.0), high = wave.filled<rows>(0.0)
  var previous = wave.filled<rows>(0.0), k = wave.filled<rows>(0.0)
  var note_bits = [[u32(0); width]; rows], is_active = [[u32(0); width]; rows]
  for row in 0..rows {
    for lane in 0..width {
      note = row * width + lane
      target = batch.target[note]
      (low[row][lane], high[row][lane]) = (0.5 * target, 2.0 * target)
      (previous[row][lane], k[row][lane]) = (first_point * target, target)
      note_bits[row][lane] = u32(1) << note
      is_active[row][lane] = u32(note < batch.size)
    }
  }

  var previous_miss = mismatch(bore, route, batch, note_bits, previous)
  var roots = [F32.nan(); batch_size]
  for _ in 0..max_steps {
    miss = mismatch(bore, route, batch, note_bits, k)
    var any_active: u32 = 0
    for row in 0..rows {
      for lane in 0..width {
        note = row * width + lane
        (here, is_below) = (k[row][lane], miss[row][lane] < 0.0)
        (least, most) = (batch.target[note] / reach, batch.target[note] * reach)
        slope = (miss[row][lane] - previous_miss[row][lane]) / (here - previous[row][lane])
        step = -miss[row][lane] / slope
        root = here + step
        has_settled = (slope > 0.0) & (step.abs() <= tolerance * here)
        is_note = has_settled & (slope <= steepest) & (least <= root) & (root <= most)
        roots[note] = if is_note & (is_active[row][lane] != 0) { root } else { roots[note] }

        low[row][lane] = if is_below { here } else { low[row][lane] }
        high[row][lane] = if is_below { high[row][lane] } else { here }
        is_out_of_reach = (low[row][lane] > most) | (high[row][lane] < least)
        is_active[row][lane] = if has_settled | is_out_of_reach { 0 } else { is_active[row][lane] }
        any_active |= is_active[row][lane]

        (previous[row][lane], previous_miss[row][lane]) = (here, miss[row][lane])
        strode = here + if is_below { stride } else { -stride }
        next = if (slope > 0.0) & (step.abs() <= stride) { root } else { strode }
        is_bracketed = (low[row][lane] < next) & (next < high[row][lane])
        k[row][lane] = if is_bracketed { next } else { 0.5 * (low[row][lane] + high[row][lane]) }
      }
    }

    if any_active == 0 { break }
  }

  roots
}

// Every lane has the same chain, so the only branches are on the kind of element.
simd fn mismatch<rows>(
  bore: Bore,
  route: Route,
  batch: Batch,
  note_bits: [[u32; width]; rows],
  k: [Row; rows],
) -> [Row; rows] {
  simd512.enable()
  var inverse_k = copy k
  for row in 0..rows {
    for lane in 0..width { inverse_k[row][lane] = 1.0 / k[row][lane] }
  }

  var turns = Turns { sine: k, cosine: k }, turned_length: u32 = 0, elements: u32 = 0
  var head = Waves { pressure: wave.filled<rows>(1.0), flow: wave.filled<rows>(0.0) }
  cross_spans(edit head, bore.head, k, inverse_k, edit turns, edit turned_length, edit elements)
  if elements % run_size != 0 { head.scale_back() }

  elements = 0
  var body = copy head
  body.update((row, lane, _, _) => (bore.ends.foot_mass * k[row][lane], 1.0))
  for leg in route.legs {
    match leg {
      :spans(first, end) => {
        spans = bore.body[first..end]
        cross_spans(edit body, spans, k, inverse_k, edit turns, edit turned_length, edit elements)
        continue
      }
      :piece(cone) => body.update((row, lane, pressure, flow) => {
        (sine, cosine) = trig.sin_cos_up_to_sign(cone.half_turns * k[row][lane])
        wave.across_cone(cone, sine, cosine, inverse_k[row][lane], pressure, flow)
      })
      :hole(branch) => {
        open_notes = batch.open_notes[branch.hole]
        body.update((row, lane, pressure, flow) => {
          is_open = (note_bits[row][lane] & open_notes) != 0
          wave.across_hole(branch, is_open, k[row][lane], inverse_k[row][lane], pressure, flow)
        })
      }
    }

    if wave.ends_run(edit elements) { body.scale_back() }
  }

  if elements % run_size != 0 { body.scale_back() }

  var miss = copy k
  for row in 0..rows {
    for lane in 0..width {
      miss[row][lane] = wave.mismatch(
        bore.ends,
        k[row][lane],
        head.pressure[row][lane],
        head.flow[row][lane],
        body.pressure[row][lane],
        body.flow[row][lane],
      )
    }
  }

  miss
}

inline fn cross_spans<rows>(
  edit waves: Waves<rows>,
  spans: [Span],
  k: [Row; rows],
  inverse_k: [Row; rows],
  edit turns: Turns<rows>,
  edit turned_length: u32,
  edit elements: u32,
) {
  for span in spans {
    if span.length != turned_length {
      (turns, turned_length) = (Turns.of(span.cone, k), span.length)
    }

    waves.cross(span.cone, turns, inverse_k)
    if wave.ends_run(edit elements) { waves.scale_back() }
  }
}
