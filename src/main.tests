// These tests run the real main on a simulated machine.
import server/scenarios { becomes_true, run_command, start_command }

fn with_game(scene: fn()) { scenarios.run(main, autostart: false, scene) }

test "each line is answered as it's typed, and quit leaves" with scenarios {
  with_game(() => {
    game = start_command("--seed 1")
    expect becomes_true(1s, () => game.stdout().contains("1 July 1721"))
    game.type_text("next\n")
    expect becomes_true(1s, () => game.stdout().contains("8 July 1721"))
    game.type_text("quit\n")
    expect game.wait_for_exit(1s) == 0
  })
}

test "a seed repeats a game, and the end of the input ends it" with scenarios {
  with_game(() => {
    first = run_command("--seed 5", input: "inspect 1\nnext")
    expect first.exit_code == 0 and first.stderr == "" and first.stdout.ends_with("\n")
    expect run_command("--seed 5", input: "inspect 1\r\n\r\nnext\r\n") == first
    expect run_command("--seed 6", input: "inspect 1\nnext") != first
  })
}

test "a line that isn't text is just a mistake" with scenarios {
  with_game(() => {
    played = run_command("", input: [0xff, 0, 27, '\n'])
    expect played.exit_code == 0 and played.stdout.contains("The waiter looks puzzled.")
  })
}

test "a bad seed is refused" with scenarios {
  with_game(() => { expect run_command("--seed soon").exit_code == 2 })
}
