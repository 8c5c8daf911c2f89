// The tests of the command as a whole: its options, its input and its exit codes. Each feature's
// cases are in its own file: mark, cutting, trimming, ruler, doubtful, blame and readme.tests.
import server/scenarios { CommandResult, run_command, start_command, write_file }
import ./helpers/command { expect_plan, refusal, refusal_of_at, with_tool }
import ./helpers/designs { pipe, three_hole_chart, three_holes, wall_and_mouth }

test "the example gets a plan, and the same one from the plain version" with scenarios {
  with_tool(() => {
    planned = run_command("--rounds 1 d-flute")
    expect planned.exit_code == 0 and planned.stderr == ""
    expect planned.stdout.contains("\nB5    xooooo ")
    expect run_command("--rounds 1 --plain d-flute") == planned
  })
}

test "a file with CR LF, comments and its own pitch, air and lip gets its plan" with scenarios {
  design = """
    # At baroque pitch, with a just third.
    a4 415
    temperature 25
    lip 35
    wall 4
    mouth 20 9.5 5
    bore 170 19
    bore 395 18.5 14.5
    hole 7
    hole 7.5
    hole 6  # The third finger.
    note D4 xxx
    note E4 xxo
    note F#4-13.7 xoo
    note G4 ooo
    note G5 ooo
    """
  expected = """
    Drilling plan for a tube of 565.00 mm from cork to foot. Positions are of hole centers.

    hole   diameter  from cork  from mouth  from foot
    mouth      9.50      20.00        0.00     545.00
    1          7.00     391.24      371.24     173.76
    2          7.50     414.14      394.14     150.86
    3          6.00     459.53      439.53     105.47

    note      fingering  intended Hz  predicted Hz  cents
    D4        xxx             276.98        273.69  -20.7
    E4        xxo             310.90        310.85   -0.3
    F#4-13.7  xoo             346.22        346.16   -0.3
    G4        ooo             369.72        365.87  -18.1
    G5        ooo             739.45        747.36  +18.4

    Remaining error: 14.8 cents RMS, -20.7 at worst (+ is sharp).
    These pitches are a model's. Drill undersize, and finish the tuning by hand.
    """
  with_tool(() => {
    write_file("design.txt", "{design}\n".replace("\n", "\r\n"))
    expect run_command("design.txt") == CommandResult { exit_code: 0, stdout: "{expected}\n" }
  })
}

test "with no rounds, the plain version still tunes its first guess" with scenarios {
  design = """
    {wall_and_mouth}
    bore 552 19
    {three_holes}
    {three_hole_chart}
    """
  expected = """
    Drilling plan for a tube of 552.00 mm from cork to foot. Positions are of hole centers.

    hole   diameter  from cork  from mouth  from foot
    mouth     10.00      17.00        0.00     535.00
    1          8.00     385.20      368.20     166.80
    2          9.00     409.34      392.34     142.66
    3          7.00     455.01      438.01      96.99

    note  fingering  intended Hz  predicted Hz  cents
    D4    xxx             293.66        292.23   -8.5
    E4    xxo             329.63        329.63    0.0
    F#4   xoo             369.99        370.01   +0.1
    G4    ooo             392.00        392.74   +3.3
    G5    ooo             783.99        782.36   -3.6

    Remaining error: 4.4 cents RMS, -8.5 at worst (+ is sharp).
    These pitches are a model's. Drill undersize, and finish the tuning by hand.
    """
  with_tool(() => {
    expect run_command("--rounds 0 --plain -", input: design)
      == CommandResult { exit_code: 0, stdout: "{expected}\n" }
  })
}

test "a note with no resonance is flagged, and the exit code says so" with scenarios {
  with_tool(() => {
    planned = run_command("-", input: "{pipe}hole 8\nnote D4 x\nnote E4 o\nnote D2 x\n")
    expect planned.exit_code == 1 and planned.stderr == ""
    expect planned.stdout.contains("\nD2    x                73.42     NOT FOUND      ?\n")
  })
}

test "a note that isn't found is left out of the remaining error" with scenarios {
  design = """
    {wall_and_mouth}
    bore 552 19
    {three_holes}
    {three_hole_chart}
    note D2 xxx
    """
  expected = """
    Drilling plan for a tube of 552.00 mm from cork to foot. Positions are of hole centers.

    hole   diameter  from cork  from mouth  from foot
    mouth     10.00      17.00        0.00     535.00
    1          8.00     385.20      368.20     166.80
    2          9.00     409.35      392.35     142.65
    3          7.00     455.00      438.00      97.00

    note  fingering  intended Hz  predicted Hz  cents
    D4    xxx             293.66        292.23   -8.5
    E4    xxo             329.63        329.64   +0.1
    F#4   xoo             369.99        370.00    0.0
    G4    ooo             392.00        392.74   +3.3
    G5    ooo             783.99        782.36   -3.6
    D2    xxx              73.42     NOT FOUND      ?

    Remaining error: 4.4 cents RMS, -8.5 at worst (+ is sharp).
    NOT FOUND: no playable resonance was found near 1 note.
    These pitches are a model's. Drill undersize, and finish the tuning by hand.
    """
  expect_plan(design, expected, exit_code: 1)
}

test "a flute with no finger holes just has its notes predicted" with scenarios {
  with_tool(() => {
    planned = run_command("-", input: "{pipe}note D4\nnote D5\nnote A5\n")
    expect planned.exit_code == 0 and planned.stdout.contains("\nA5 ")
  })
}

test "bad input gets a message and no plan" with scenarios {
  with_tool(() => {
    expect run_command("nothing") == refusal("\"nothing\": no such file or folder")
    expect run_command("-", input: pipe) == refusal("there's no line 'note PITCH FINGERING'")
    expect run_command("-", input: "{pipe}gap") == refusal("line 4: expected 'gap LENGTH'")
    expect run_command("-", input: "{pipe}hole 8 at 545\nnote D4 x")
      == refusal_of_at(line: 4, hole: 1)
    expect run_command("-", input: "{wall_and_mouth}\nbore 500 20 10\nhole 10.5\nnote E4 o\n")
      == refusal(
        "line 4: the hole is wider than part of the bore; use 'at' to keep it off that part"
      )
  })
}

test "a reader that goes away ends the tool with 141" with scenarios {
  with_tool(() => {
    process = start_command("--rounds 0 d-flute")
    process.close_output()
    expect process.wait_for_exit(1m) == 141
  })
}
