// The tests of the command as a whole: its options, its input and its exit codes. Each feature's
// cases are in its own file: mark, cutting, trimming, ruler, doubtful, blame and readme.tests.
import server/scenarios { run_command, start_command }
import ./helpers/command { refusal, refusal_of_at, with_tool }
import ./helpers/designs { pipe }

test "the example gets a plan, and the same one from the plain version" with scenarios {
  with_tool(() => {
    planned = run_command("--rounds 1 d-flute")
    expect planned.exit_code == 0 and planned.stderr == ""
    expect planned.stdout.contains("\nB5    xooooo ")
    expect run_command("--rounds 1 --plain d-flute") == planned
  })
}

test "a note with no resonance is flagged, and the exit code says so" with scenarios {
  with_tool(() => {
    planned = run_command("-", input: "{pipe}hole 8\nnote D4 x\nnote E4 o\nnote D2 x\n")
    expect planned.exit_code == 1 and planned.stderr == ""
    expect planned.stdout.contains("\nD2    x                73.42     NOT FOUND      ?\n")
  })
}

test "a flute with no finger holes just has its notes predicted" with scenarios {
  with_tool(() => {
    planned = run_command("-", input: "{pipe}note D4\nnote D5\nnote A5\n")
    expect planned.exit_code == 0 and planned.stdout.contains("\nA5 ")
  })
}

test "bad input gets a message and no plan" with scenarios {
  with_tool(() => {
    expect run_command("nothing") == refusal("\"nothing\": no such file or folder")
    expect run_command("-", input: pipe) == refusal("there's no line 'note PITCH FINGERING'")
    expect run_command("-", input: "{pipe}gap") == refusal("line 4: expected 'gap LENGTH'")
    expect run_command("-", input: "{pipe}hole 8 at 545\nnote D4 x")
      == refusal_of_at(line: 4, hole: 1)
  })
}

test "a reader that goes away ends the tool with 141" with scenarios {
  with_tool(() => {
    process = start_command("--rounds 0 d-flute")
    process.close_output()
    expect process.wait_for_exit(1m) == 141
  })
}
