import ./design as design_file

const two_holes = """
  bore 500 19
  wall 3
  mouth 17 10
  hole 7.94
  hole 9
  note A4 xx
  note A5 xo
  note 1000 oo
  note A3 ox
  """

test "a report has every hole and every note" {
  plan = Plan { centers: [300_05, 410_00], frequencies: [439.999, 882.0, 990.0, none] }
  expect text(design_file.parse(two_holes), plan) == """
    Drilling plan for a tube of 500.00 mm from cork to foot. Positions are of hole centers.

    hole   diameter  from cork  from mouth  from foot
    mouth     10.00      17.00        0.00     483.00
    1          7.94     300.05      283.05     199.95
    2          9.00     410.00      393.00      90.00

    note  fingering  intended Hz  predicted Hz  cents
    A4    xx              440.00        440.00    0.0
    A5    xo              880.00        882.00   +3.9
    1000  oo             1000.00        990.00  -17.4
    A3    ox              220.00     NOT FOUND      ?

    Remaining error: 10.3 cents RMS, -17.4 at worst (+ is sharp).
    NOT FOUND: no playable resonance was found near 1 note.
    These pitches are a model's. Drill undersize, and finish the tuning by hand.

    """
}

test "if no note was found, no error is claimed" {
  plan = Plan { centers: [300_00, 410_00], frequencies: [none, none, none, none] }
  report = text(design_file.parse(two_holes), plan)
  expect report.contains("near 4 notes") and not report.contains("Remaining error")
}
