import cli
import io
import ./ending { never_answered }
import ./session { Session }
import ./sheet { Sheet }

// Make a living writing a magazine serial. Type `help` in the game for its commands.
data Options {
  seed: u64?,  // play the serial with this number, and not a new one
}

Options is cli.Cli { seed as "--seed N" }

fn show(sheet: Sheet) {
  claim io.printed() == sheet.lines.flat_map(line => "{line}\n".bytes)

  for line in sheet.lines { Console.print(line) }
}

// Returns the finished session, or fails if the input can't be read.
fn play(seed: u64) -> Session {
  // A game goes on until the run is over, and the last lines that it shows are the questions that
  // were never answered.
  claim if succeeds {
    result.ending() is not none
      and (last show(shown) returned _ and shown.ends_with(never_answered(result.game)))
  }

  var session = Session(seed), input = io.stdin()
  show(session.welcome())
  while session.ending() is none {
    line = input.read_line()
    show(session.respond(line?.utf8_lossy() else "quit"))
  }

  session
}

fn main() -> u8 {
  claim never uses Console except [show, cli.read, cli.report]

  options = cli.read<Options>("serial") catch e { return cli.report(e) }
  seed = options.seed else u64(Random.below(1_000_000))
  _ = play(seed) catch e { return io.report(1, "serial: {e}") }
  0
}
