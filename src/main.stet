import cli
import io
import ./pages/table_talk
import ./pages/weekly
import ./session { Session }

// Insure sailing ships a share at a time. Type "help" in the game for its commands.
data Options {
  seed: u64?,  // play game number N, which always has the same captains and weather
}

Options is cli.Cli { seed as "--seed N" }

// A number this short is easy to note down and play again.
const random_seeds = 1_000_000

fn play(seed: u64) {
  var playing = Session(seed), input = io.stdin()
  io.write_stdout(table_talk.welcome(seed) + weekly.page(playing.game) + "\n")
  while not playing.is_over() {
    line = input.read_line() else return
    answer = playing.answer(line.utf8_lossy())
    if not answer.is_empty() { io.write_stdout(answer + "\n") }
  }
}

fn main() -> u8 {
  options = cli.read<Options>("underwriter") catch e { return cli.report(e) }
  play(options.seed else u64(Random.below(random_seeds))) catch e {
    return io.report(1, "underwriter: {e}")
  }

  0
}
