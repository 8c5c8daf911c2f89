import ./helpers/samples

const stepped = """
  bore 10 19
  bore 90 19
  bore 100 18 14
  bore 50 14
  wall 3
  mouth 17 10
  hole 8
  hole 8
  hole 8
  note D4 xxx
  """

// Each cone's length, and each hole's number.
fn outline(chain: [Element]) -> Text {
  chain
    .map(element => match element {
      :cone(cone) => (F64(cone.half_turns) * pi).to_fixed(0)
      :branch(branch) => "#{branch.hole}"
    })
    .join(" ")
}

test "the bore is cut at the mouth hole and at each finger hole" {
  tube = Tube(samples.from_text(stepped), [60_00, 120_00, 150_00])
  expect outline(tube.head) == "10 7"
  expect outline(tube.body) == "50 50 #2 30 #1 20 40 #0 43"
}

test "a hole on the joint of two sections leaves no empty cone" {
  tube = Tube(samples.from_text(stepped.replace("mouth 17", "mouth 10")), [60_00, 100_00, 200_00])
  expect outline(tube.head) == "10"
  expect outline(tube.body) == "50 #2 100 #1 40 #0 50"
}

test "a frequency comes back from its wavenumber" {
  air = Air.inside(samples.from_text(stepped))
  hertz = each(20.0, 440.0, 20_000.0)
  expect (air.frequency(air.wavenumber(hertz)) / hertz - 1.0).abs() < 2e-7
}

test "sound travels at 343 m/s at 20 degrees, and about one percent slower in the bore" {
  air = Air.inside(samples.from_text("{stepped}\ntemperature 20"))
  expect (tau / air.per_hertz - 343_300.0).abs() < 200.0
  expect 1.005 < F64(air.wavenumber(440.0)) / (air.per_hertz * 440.0) < 1.015
}

test "a usual mouth hole adds the 40 to 50 mm that makers allow for it" {
  expect 40.0 < mouth_correction(samples.from_text(stepped)) < 50.0
}
