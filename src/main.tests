// These tests run the real main on a simulated machine.
import server/scenarios { CommandResult, becomes_true, run_command, start_command }

test "each line is answered as it's typed, until quit" with scenarios {
  scenarios.run(main, autostart: false, () => {
    game = start_command("--town 7")
    expect becomes_true(1s, () => game.stdout().contains("town number 7"))
    game.type_text("brush 1\n")
    expect becomes_true(1s, () => game.stdout().contains("THANKS BE TO"))
    game.type_text("quit\n")
    expect game.wait_for_exit(1s) == 0
  })
}

test "odd input is shrugged off, and the end of input ends the game" with scenarios {
  scenarios.run(main, autostart: false, () => {
    run = run_command("", input: concat(["\n  \n", [0xff, 0x1b], "\nbrush 1\r\nmap"]))
    expect run.exit_code == 0 and run.stderr == ""
    expect run.stdout.count("I don't follow") == 1 and run.stdout.contains("border still buried")
  })
}

test "a blank line between two winters doesn't bring the warning back" with scenarios {
  scenarios.run(main, autostart: false, () => {
    run = run_command("--town 7", input: "winter\n\n \nwinter\n")
    expect run.stdout.count("You haven't dug") == 1 and run.stdout.contains("Season 2 of 3")
  })
}

test "the usage is no wider than the game" with scenarios {
  scenarios.run(main, autostart: false, () => {
    usage = run_command("--help").stdout
    expect usage.contains("--town NUMBER") and usage.lines().all(row => row.size <= 76)
  })
}

test "a town has to be a number" with scenarios {
  scenarios.run(main, autostart: false, () => {
    run = run_command("--town {each("x", "seven")}")
    expect run.exit_code == 2 and run.stdout == "" and run.stderr.contains("integer")
  })
}

const transcripts: [(Str, Str)] = embed "transcripts/"

fn transcript_in(file: Str) -> Text {
  (_, text) = transcripts.first_where(((name, _)) => name == file) else panic("no such transcript")
  text
}

// A transcript is the screen after the welcome, with "> " before each line that the player types.
fn check_transcript(town: Int, transcript: Str) {
  var input = ""
  var stdout = transcript_in("welcome.txt").replace("town number 7", "town number {town}")
  for row in transcript.lines() {
    if row.strip_prefix("> ") is some(typed) {
      input.add("{typed}\n")
    } else {
      stdout.add("{row}\n")
    }
  }

  expect run_command("--town {town}", input: input) == CommandResult { stdout }
}

test "a sitting reads exactly as its transcript does" with scenarios {
  (town, file) = each(
    (7, "help.txt"),
    (7, "closeups.txt"),
    (7, "asking.txt"),
    (7, "same_guess.txt"),
    (7, "dead_heat.txt"),
    (42, "errata.txt"),
    (42, "later_floors.txt"),
  )
  scenarios.run(main, autostart: false, () => { check_transcript(town, transcript_in(file)) })
}

const readme: Str = embed "../README.md"

test "the example in README.md runs as it's shown" with scenarios {
  example = readme.cut_text("```text\n").1?.cut_text("```").0 else panic("it has an example")
  scenarios.run(main, autostart: false, () => { check_transcript(42, "{example}\n") })
}
