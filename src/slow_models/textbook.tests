// A slow model that shares no arithmetic with the program. It works in F64 and in meters, with the
// library's sines and cosines, and treats the bore as a staircase of short cylinders. Like the
// program, it takes a cone that's steeper than 45 degrees for a cylinder.
import math { pi }
import ../flute { Flute, Section }

// The pressure, and the acceleration of the air's volume toward the foot times its density.
data Wave { pressure: F64, flow: F64 }

fn meters(length: Int) -> F64 { F64(length) / 100_000.0 }

fn bore_radius(design: Flute, position: F64) -> F64 {
  section =
    design.bore.last_where(each => meters(each.start) <= position) else panic("off the bore")
  radius_in(section, position)
}

fn radius_in(section: Section, position: F64) -> F64 {
  along = (position - meters(section.start)) / meters(section.end - section.start)
  ((1.0 - along) * meters(section.start_diameter) + along * meters(section.end_diameter)) / 2.0
}

fn wavenumber(design: Flute, hertz: F64) -> F64 {
  var friction = 0.0
  for section in design.bore {
    slice = meters(section.end - section.start) / 100.0
    for i in 0..100 {
      radius = bore_radius(design, meters(section.start) + (F64(i) + 0.5) * slice)
      friction += 3e-5 * hertz.sqrt() / radius * slice / meters(design.length())
    }
  }

  2.0 * pi * hertz / (331.45 * ((273.15 + design.celsius) / 273.15).sqrt()) + friction
}

fn Wave.move_up(edit self, design: Flute, k: F64, from: Int, to: Int) {
  for section in reverse design.bore {
    (top, bottom) = (max(to, section.start), min(from, section.end))
    if top >= bottom { continue }
    (upper, lower) = (radius_in(section, meters(top)), radius_in(section, meters(bottom)))
    widening = (section.end_diameter - section.start_diameter).abs()
    is_steep = widening > 2 * (section.end - section.start)

    // A slice is at most a millimeter long, and its radius changes by at most 0.1 percent.
    taper = (upper - lower).abs() / min(upper, lower)
    slices = 4 + (bottom - top) / 100 + (1000.0 * taper).to_int_clamped(0, 100_000)
    length = meters(bottom - top) / F64(slices)
    (sine, cosine) = ((k * length).sin(), (k * length).cos())
    for i in 0..slices {
      radius = radius_in(section, meters(bottom) - (F64(i) + 0.5) * length)
      area = pi * if is_steep { upper * lower } else { radius * radius }
      (@pressure, @flow) = (
        cosine * @pressure + sine / (k * area) * @flow,
        cosine * @flow - sine * k * area * @pressure,
      )
    }
  }
}

// The flow through an open hole of radius b in a bore of radius a, for each unit of pressure.
fn conductance(a: F64, b: F64, height: F64) -> F64 {
  d = b / a
  inner = 0.822
    - 0.095 * d
    - 1.566 * d.powi(2)
    + 2.138 * d.powi(3)
    - 1.640 * d.powi(4)
    + 0.502 * d.powi(5)
  pi * b * b / (height + b * (inner + d / 8.0 + 0.65))
}

// Follows a wave from the foot all the way to the cork. At a resonance, no air moves there.
fn flow_at_cork(design: Flute, centers: [Int], is_open: [Bool], hertz: F64) -> F64 {
  k = wavenumber(design, hertz)
  wall = meters(design.wall)
  foot = bore_radius(design, meters(design.length()))
  end_correction = foot * (0.8216 + (0.6133 - 0.8216) * foot / (foot + wall))
  var wave = Wave { pressure: end_correction, flow: pi * foot * foot }, at: Int = design.length()
  for i, center in reverse centers {
    wave.move_up(design, k, at, center)
    at = center
    (a, b) = (bore_radius(design, meters(center)), meters(design.holes[i].diameter) / 2.0)
    wave.pressure -= 0.28 * b * (b / a).powi(2) / (pi * a * a) * wave.flow
    volume = pi * b * b * (wall + b * b / a / 8.0)
    wave.flow += wave.pressure * if is_open[i] { conductance(a, b, wall) } else { -k * k * volume }
  }

  mouth = design.mouth
  wave.move_up(design, k, at, mouth.center)
  radius = (meters(mouth.diameter).powi(2) * (1.0 - mouth.covered)).sqrt() / 2.0
  wave.flow += wave.pressure
    * conductance(bore_radius(design, meters(mouth.center)), radius, meters(mouth.height))
  wave.move_up(design, k, mouth.center, 0)
  wave.flow
}

// Whether a fingering has a resonance within so many cents of this frequency.
pub fn resonates(design: Flute, centers: [Int], is_open: [Bool], hertz: F64, cents: F64) -> Bool {
  below = flow_at_cork(design, centers, is_open, hertz / (cents / 1200.0).exp2())

  // Two resonances in that range change the sign twice, so this looks between its ends too.
  for tenths in reverse -9..=10 {
    above = hertz * (cents * F64(tenths) / 12_000.0).exp2()
    if below * flow_at_cork(design, centers, is_open, above) <= 0.0 { return true }
  }

  false
}
