import cli
import io
import ./session { Session }
import ./sheet { Sheet }

// Make a living writing a magazine serial. Type `help` in the game for its commands.
data Options {
  seed: u64?,  // play the serial with this number, and not a new one
}

Options is cli.Cli { seed as "--seed N" }

fn show(sheet: Sheet) {
  for line in sheet.lines { Console.print(line) }
}

fn main() -> u8 {
  options = cli.read<Options>("serial") catch e { return cli.report(e) }
  var session = Session(options.seed else u64(Random.below(1_000_000))), input = io.stdin()
  show(session.welcome())
  while session.ending() is none {
    line = input.read_line() catch e { return io.report(1, "serial: {e}") }
    show(session.respond(line?.utf8_lossy() else "quit"))
  }

  0
}
