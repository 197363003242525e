// These tests run the real main on a simulated machine.
import server/scenarios { becomes_true, run_command, start_command }

test "each line is answered as it's typed, until quit" with scenarios {
  scenarios.run(main, autostart: false, () => {
    game = start_command("--town 7")
    expect becomes_true(1s, () => game.stdout().contains("town number 7"))
    game.type_text("brush 1\n")
    expect becomes_true(1s, () => game.stdout().contains("THANKS BE TO"))
    game.type_text("quit\n")
    expect game.wait_for_exit(1s) == 0
  })
}

test "odd input is shrugged off, and the end of input ends the game" with scenarios {
  scenarios.run(main, autostart: false, () => {
    run = run_command("", input: concat(["\n  \n", [0xff, 0x1b], "\nbrush 1\r\nmap"]))
    expect run.exit_code == 0 and run.stderr == ""
    expect run.stdout.count("I don't follow") == 1 and run.stdout.contains("border still buried")
  })
}

test "a blank line between two winters doesn't bring the warning back" with scenarios {
  scenarios.run(main, autostart: false, () => {
    run = run_command("--town 7", input: "winter\n\n \nwinter\n")
    expect run.stdout.count("You haven't dug") == 1 and run.stdout.contains("Season 2 of 3")
  })
}

test "the usage is no wider than the game" with scenarios {
  scenarios.run(main, autostart: false, () => {
    usage = run_command("--help").stdout
    expect usage.contains("--town NUMBER") and usage.lines().all(row => row.size <= 76)
  })
}

test "a town has to be a number" with scenarios {
  scenarios.run(main, autostart: false, () => { expect run_command("--town x").exit_code == 2 })
}
