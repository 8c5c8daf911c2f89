// These tests run the real main on a simulated machine.
import server/scenarios { CommandResult, run_command, start_command }

const d_flute: [u8] = embed "../examples/d-flute.txt"

const pipe = "bore 547 19\nwall 3\nmouth 17 10\n"

fn with_tool(scene: fn()) {
  scenarios.run(main, autostart: false, files: [("d-flute", d_flute.utf8_lossy())], scene)
}

fn refusal(message: Str) -> CommandResult {
  CommandResult { exit_code: 2, stderr: "flute: {message}\n" }
}

test "the example gets a plan, and the same one from the plain version" with scenarios {
  with_tool(() => {
    planned = run_command("--rounds 1 d-flute")
    expect planned.exit_code == 0 and planned.stderr == ""
    expect planned.stdout.contains("\nB5    xooooo ")
    expect run_command("--rounds 1 --plain d-flute") == planned
  })
}

test "a note with no resonance is flagged, and the exit code says so" with scenarios {
  with_tool(() => {
    planned = run_command("-", input: "{pipe}hole 8\nnote D4 x\nnote E4 o\nnote D2 x\n")
    expect planned.exit_code == 1 and planned.stderr == ""
    expect planned.stdout.contains("\nD2    x                73.42     NOT FOUND      ?\n")
  })
}

test "a flute with no finger holes just has its notes predicted" with scenarios {
  with_tool(() => {
    planned = run_command("-", input: "{pipe}note D4\nnote D5\nnote A5\n")
    expect planned.exit_code == 0 and planned.stdout.contains("\nA5 ")
  })
}

test "bad input gets a message and no plan" with scenarios {
  with_tool(() => {
    expect run_command("nothing") == refusal("\"nothing\": no such file or folder")
    expect run_command("-", input: pipe) == refusal("there's no line 'note PITCH FINGERING'")
    expect run_command("-", input: "{pipe}gap") == refusal("line 4: expected 'gap LENGTH'")
    expect run_command("-", input: "{pipe}hole 8 at 545\nnote D4 x")
      == refusal("the holes don't fit on the tube: there's no room for hole 1")
  })
}

test "a reader that goes away ends the tool with 141" with scenarios {
  with_tool(() => {
    process = start_command("--rounds 0 d-flute")
    process.close_output()
    expect process.wait_for_exit(1m) == 141
  })
}
