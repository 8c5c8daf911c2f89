// Turns a flute and its hole positions into chains of transfer matrices.
//
// A standing wave is a pair (pressure, flow), where flow is the radius squared times the pressure's
// slope, divided by the wavenumber k. The two are a quarter of a cycle apart, so each matrix is
// real. Only their ratio matters, so a matrix may have any scale. Lengths here are in millimeters,
// k is in radians per millimeter, and areas leave out their factor of pi.
import math { pi, tau }
import ./flute { Flute, Section, max_length, mm }

// A cone's matrix is the product of three. The first changes to the wave `radius * pressure`,
// which is a plain sinusoid along a cone, the second rotates that, and the third changes back.
pub data Cone {
  half_turns: F32,  // for each unit of k
  entry_scale: F32,
  entry_taper: F32,
  exit_scale: F32,
  exit_taper: F32,
}

// A finger hole is a mass in series, and a branch that's a mass if it's open or a spring if not.
pub data Branch { hole: Size, series_mass: F32, open_admittance: F32, closed_volume: F32 }

pub type Element = cone(Cone) | branch(Branch)

pub data Tube {
  head: List<Element>,  // From the cork down to the mouth hole.
  body: List<Element>,  // From the foot up to the mouth hole.
  hole_count: Size,
  ends: Ends,
}

// What a tube has besides its chains, which is the same wherever the finger holes are.
pub data Ends {
  foot_mass: F32,
  mouth_admittance: F32,
  area_at_mouth: F32,
  // About how fast the phase at the mouth turns with k when every hole is closed.
  phase_length: F32,
}

// A note as the solvers see it.
pub data Fingering { wavenumber: F32, is_open: List<Bool> }

// How the wavenumber follows from the frequency f: it's `per_hertz * f + drag * sqrt(f)`. The
// second term is the wall's friction, which slows the wave by about one percent.
pub data Air { per_hertz: F64, drag: F64 }

pub fn Air.inside(design: Flute) -> Air {
  mm_per_second = 331_450.0 * (1.0 + design.celsius / 273.15).sqrt()
  mean_inverse_radius =
    design.bore.sum(section => length_over_radius(section)) / mm(design.length())
  Air { per_hertz: tau / mm_per_second, drag: 3e-5 * mean_inverse_radius }
}

// The integral of 1 / radius along a section.
fn length_over_radius(section: Section) -> F64 {
  (first, last) = (section.radius_at(section.start), section.radius_at(section.end))
  length = mm(section.end - section.start)
  if first == last { length / first } else { length * (last / first).ln() / (last - first) }
}

pub fn Air.wavenumber(self, hertz: F64) -> F32 { F32(@per_hertz * hertz + @drag * hertz.sqrt()) }

pub fn Air.frequency(self, wavenumber: F32) -> F64 {
  k = F64(wavenumber)
  root = 2.0 * k / (@drag + (@drag * @drag + 4.0 * @per_hertz * k).sqrt())
  root * root
}

pub fn fingerings(design: Flute, air: Air) -> List<Fingering> {
  design.notes.map(note => Fingering {
    wavenumber: air.wavenumber(note.pitch),
    is_open: note.is_open,
  })
}

pub spec fn are_on_tube(design: Flute, centers: [Int]) -> Bool {
  centers.size == design.holes.size
    and every center in centers { design.mouth.center < center <= design.foot() }
}

// The chain from this section down to the mouth hole.
pub spec fn head_below(design: Flute, first: Int) -> [Element] {
  decreases design.bore.size - first

  if not (0 <= first < design.bore.size) { return [] }
  (section, mouth) = (design.bore[first], design.mouth.center)
  if section.start >= mouth { return [] }
  [Element.cone(cone(section, section.start, min(section.end, mouth)))]
    + head_below(design, first + 1)
}

// The chain from `at` up to the mouth hole, with so many sections and holes still to cross.
pub spec fn body_above(
  design: Flute,
  centers: [Int],
  sections: Int,
  holes: Int,
  at: Int,
) -> [Element] {
  decreases sections + holes

  if not (0 < sections <= design.bore.size and 0 <= holes <= min(centers.size, design.holes.size)) {
    return []
  }

  (section, mouth) = (design.bore[sections - 1], design.mouth.center)
  if section.end <= mouth or not (0 <= at <= max_length) { return [] }
  if holes > 0 and section.start <= centers[holes - 1] <= max_length {
    center = centers[holes - 1]
    return [Element.cone(cone(section, at, center))]
      + [Element.branch(branch(design, holes - 1, section.radius_at(center)))]
      + body_above(design, centers, sections, holes - 1, center)
  }

  top = max(section.start, mouth)
  if at <= top {
    return body_above(design, centers, sections - 1, holes, section.start)
  }

  [Element.cone(cone(section, at, top))]
    + body_above(design, centers, sections - 1, holes, section.start)
}

pub proof fn body_leaves_section(
  design: Flute,
  centers: [Int],
  sections: Int,
  holes: Int,
  at: Int,
  top: Int,
) {
  require 0 < sections <= design.bore.size, 0 <= holes <= centers.size == design.holes.size

  spec section = design.bore[sections - 1]

  require section.end > design.mouth.center, 0 <= at <= max_length
  require top == max(section.start, design.mouth.center),
    holes == 0 or centers[holes - 1] < section.start

  spec rest = body_above(design, centers, sections - 1, holes, section.start)
  spec whole = body_above(design, centers, sections, holes, at)
  claim section.start == if sections > 1 { design.bore[sections - 2].end } else { 0 }
  claim if at <= top { identical(whole, rest) }
  claim if at > top {
    identical(whole, [Element.cone(cone(section, at, top))] + rest)
  }
}

pub spec fn body_of(design: Flute, centers: [Int]) -> [Element] {
  body_above(design, centers, design.bore.size, centers.size, design.foot())
}

// The centers have to be in order, between the mouth hole and the foot.
pub fn Tube.new(design: Flute, centers: [Int]) -> Tube {
  require centers.size == design.holes.size
  claim identical(result.head[..], head_below(design, 0))
  claim if are_on_tube(design, centers) { identical(result.body[..], body_of(design, centers)) }
  claim identical(result.ends, Ends(design)) and result.hole_count == centers.size

  mouth = design.mouth.center
  var head = List<Element>()
  for done, section in design.bore {
    invariant identical(head + head_below(design, done), head_below(design, 0))

    if section.start >= mouth { break }
    head.push(:cone(cone(section, section.start, min(section.end, mouth))))
  }

  var body = List<Element>(), holes_left = centers.size
  body.reserve(design.bore.size + 2 * centers.size)
  for left, section in reverse design.bore {
    invariant if are_on_tube(design, centers) {
      end = if left > 0 { design.bore[left - 1].end } else { 0 }
      identical(body + body_above(design, centers, left, holes_left, end), body_of(design, centers))
    }

    if section.end <= mouth { break }
    var at: Int = section.end
    while holes_left > 0 and centers[holes_left - 1] >= section.start {
      invariant if are_on_tube(design, centers) {
        0 <= at <= max_length
          and identical(
            body + body_above(design, centers, left + 1, holes_left, at),
            body_of(design, centers),
          )
      }

      holes_left -= 1
      center = centers[holes_left]
      spec done = body
      body.push(:cone(cone(section, at, center)))
      body.push(:branch(branch(design, holes_left, section.radius_at(center))))
      prove if are_on_tube(design, centers) {
        identical(
          body + body_above(design, centers, left + 1, holes_left, center),
          done + body_above(design, centers, left + 1, holes_left + 1, at),
        )
      } by {
        unfold body_above(design, centers, left + 1, holes_left + 1, at)
      }

      at = center
    }

    top = max(section.start, mouth)
    proof if are_on_tube(design, centers) {
      body_leaves_section(design, centers, left + 1, holes_left, at, top)
    }

    if at > top { body.push(:cone(cone(section, at, top))) }
  }

  Tube { head, body, hole_count: centers.size, ends: Ends(design) }
}

pub fn Ends.new(design: Flute) -> Ends {
  radius = design.radius_at(design.mouth.center)
  Ends {
    foot_mass: F32(foot_mass(design)),
    mouth_admittance: F32(radius * radius / mouth_correction(design)),
    area_at_mouth: F32(radius * radius),
    phase_length: F32(phase_length(design, radius)),
  }
}

pub spec fn half_turns_in(length: Int) -> F32 { F32(mm(length) / pi) }

pub spec fn is_zero_or_sizable(half_turns: F32) -> Bool {
  half_turns >= 1e-3 or identical(half_turns, 0.0)
}

proof fn half_turns_have_a_size(length: Int) {
  require 0 <= length <= Int.max_value()
  claim is_zero_or_sizable(half_turns_in(length))

  if length == 0 { prove identical(half_turns_in(0), 0.0) }
}

// The piece of a section that a wave crosses between two positions, in either direction.
pub fn cone(section: Section, from: Int, to: Int) -> Cone {
  claim identical(result.half_turns, half_turns_in((to - from).abs()))
  claim is_zero_or_sizable(result.half_turns)

  length = mm((to - from).abs())
  var entry = section.radius_at(from), exit = section.radius_at(to)

  // Past 45 degrees a cone is really a step, and its taper terms would swamp an F32. A cylinder
  // with the same mass of moving air stands in for it. This compares whole numbers, so that
  // rounding can't choose for a cone of exactly 45 degrees.
  if (section.end_diameter - section.start_diameter).abs() > 2 * (section.end - section.start) {
    entry = (entry * exit).sqrt()
    exit = entry
  }

  slope = (exit - entry) / length
  proof half_turns_have_a_size((to - from).abs())

  Cone {
    half_turns: F32(length / pi),
    entry_scale: F32(1.0 / (entry * entry)),
    entry_taper: F32(slope / entry),
    exit_scale: F32(exit * exit),
    exit_taper: F32(-slope * exit),
  }
}

// The low-frequency model of a tone hole, after Keefe (1990) and Lefebvre and Scavone (2012).
pub fn branch(design: Flute, hole: Size, bore_radius: F64) -> Branch {
  radius = mm(design.holes[hole].diameter) / 2.0
  ratio = radius / bore_radius
  height = mm(design.wall)
  Branch {
    hole,
    series_mass: F32(-0.28 * radius * ratio * ratio / (bore_radius * bore_radius)),
    open_admittance: F32(radius * radius / open_height(radius, bore_radius, height)),
    closed_volume: F32(radius * radius * (height + saddle_height(radius, bore_radius))),
  }
}

// A hole meets a curved bore, so it holds a little more air than its height alone would.
fn saddle_height(radius: F64, bore_radius: F64) -> F64 { radius * radius / (8.0 * bore_radius) }

// An open hole's height, with the air that moves just inside it and just outside it.
fn open_height(radius: F64, bore_radius: F64, height: F64) -> F64 {
  x = radius / bore_radius
  inner = 0.822 + x * (-0.095 + x * (-1.566 + x * (2.138 + x * (-1.640 + x * 0.502))))
  outer = 0.65
  height + saddle_height(radius, bore_radius) + (inner + outer) * radius
}

// The length of bore that has the same effect as an open hole.
pub fn hole_correction(radius: F64, bore_radius: F64, height: F64) -> F64 {
  open_height(radius, bore_radius, height) * (bore_radius * bore_radius) / (radius * radius)
}

// The mouth hole is an open hole, made smaller by the player's lip.
pub fn mouth_correction(design: Flute) -> F64 {
  mouth = design.mouth
  radius = mm(mouth.diameter) / 2.0 * (1.0 - mouth.covered).sqrt()
  hole_correction(radius, design.radius_at(mouth.center), mm(mouth.height))
}

// The open end acts as if the tube were longer, by 0.61 of its radius if the wall is thin and by
// 0.82 if it's very thick.
fn foot_mass(design: Flute) -> F64 {
  radius = mm(design.bore[design.bore.size - 1].end_diameter) / 2.0
  thinness = radius / (radius + mm(design.wall))
  (0.8216 - 0.2083 * thinness) / radius
}

// A section counts for more the more its area differs from the bore's at the mouth, either way.
fn phase_length(design: Flute, radius_at_mouth: F64) -> F64 {
  mouth_correction(design) + design.bore.sum(section => {
    mean_radius = mm(section.start_diameter + section.end_diameter) / 4.0
    area_ratio = (mean_radius / radius_at_mouth).powi(2)
    mm(section.end - section.start) * max(area_ratio, 1.0 / area_ratio)
  })
}
