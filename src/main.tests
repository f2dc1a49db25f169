// These tests run the real main on a simulated machine.
import server/scenarios { becomes_true, run_command, start_command }

fn with_game(scene: fn()) { scenarios.run(main, autostart: false, scene) }

test "each line is answered as it arrives" with scenarios {
  with_game(() => {
    player = start_command("--seed 1")
    expect becomes_true(1s, () => player.stdout().ends_with("[Chapter 9 of 20: 3 pages left]\n"))
    player.type_bytes([0xff, 0x1b, '\n'])
    expect becomes_true(1s, () => player.stdout().contains("! That isn't a command."))
    player.type_text("clue 1 {Session(1).game.serial.cast.name(0)}\r\n")
    expect becomes_true(1s, () => player.stdout().ends_with("[Chapter 9 of 20: 2 pages left]\n"))
    player.type_text("quit\n")
    expect player.wait_for_exit(1s) == 0
  })
}

test "the end of the input is the same as quitting" with scenarios {
  with_game(() => {
    result = run_command("--seed 7", input: "")
    expect result == run_command("--seed 7", input: "quit\nhelp\n")
    expect result.exit_code == 0 and result.stdout.contains("Never answered")
  })
}

test "a new game shows the seed that plays it again" with scenarios {
  with_game(() => {
    first = run_command("", input: "")
    seed = (first.stdout.cut_text("(seed ").1 else panic("it shows no seed")).cut(')').0
    expect run_command("--seed {seed}", input: "") == first
    expect run_command("--seed -1").exit_code == 2
  })
}
