import ./acoustics { Air }
import ./helpers/samples

fn agrees(design: Flute, centers: [Int], count: Int) -> Bool {
  fingerings = acoustics.fingerings(design, Air.inside(design))
  resonances(design, centers, fingerings[..count])
    == plain.resonances(Tube(design, centers), fingerings[..count])
}

test "the lanes give the plain version's answers exactly" (
  seed: u32,
  sections: u8,
  holes: u8,
  notes: u8,
) {
  (design, centers) = samples.made_up(seed, 1 + sections % 60, holes % 13, 1 + notes % 40)
  expect agrees(design, centers, design.notes.size)
}

test "the lanes match the plain version in full and partial batches, with some notes not found" {
  (design, centers) = samples.made_up(1, 50, 12, 3 * batch_size)
  found = resonances(design, centers, acoustics.fingerings(design, Air.inside(design)))
  expect found.has(none) and found.count(root => root is not none) > 2 * batch_size
  for count in 0..=design.notes.size { expect agrees(design, centers, count) }
}

test "the lanes match the plain version with holes on or beside the joints of unequal sections" {
  bore =
    "bore 17 19\n{"bore 50 19 18\nbore 50 18 19\nbore 0.05 19 17\nbore 19.95 17 19\n".repeat(4)}"
  design = samples.from_text(
    "{bore}wall 3\nmouth 17 10\nhole 8\nhole 7\nnote E4 xx\nnote G4 xo\nnote B5 oo\nnote C7 ox"
  )
  offset = each(-11, -10, -1, 0, 1, 5)
  expect agrees(design, [each(307_00, 340_00) + offset, 357_00 + offset], 4)
}
