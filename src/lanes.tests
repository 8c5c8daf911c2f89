import ./acoustics { Air }
import ./samples

fn sample(seed: Int, sections: Int, holes: Int, notes: Int) -> (Tube, List<Fingering>) {
  (design, centers) = samples.made_up(seed, sections, holes, notes)
  (Tube(design, centers), acoustics.fingerings(design, Air.inside(design)))
}

test "the lanes give the plain version's answers exactly" (
  seed: u32,
  sections: u8,
  holes: u8,
  notes: u8,
) {
  (tube, fingerings) = sample(seed, 1 + sections % 60, holes % 13, 1 + notes % 40)
  expect resonances(tube, fingerings) == plain.resonances(tube, fingerings)
}

test "they agree for full and partial batches, where some notes are found and some aren't" {
  (tube, fingerings) = sample(1, 50, 12, 3 * width)
  found = resonances(tube, fingerings)
  expect found.has(none) and found.count(root => root is not none) > 2 * width
  for count in 0..=fingerings.size {
    expect resonances(tube, fingerings[..count]) == plain.resonances(tube, fingerings[..count])
  }
}
