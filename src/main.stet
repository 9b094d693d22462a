import cli
import io
import ./window

// Writes a looping SVG of a stained glass pitch, where a fairy ring's mushrooms play a match.
data Options {
  out: cli.File?,  // save the window here instead of printing it
}

Options is cli.Cli { out as "-o --out FILE" }

fn main() -> u8 {
  options = cli.read<Options>("touchline") catch e { return cli.report(e) }
  picture = window.draw()
  io.save_or_print(options.out?.path(), add => add(picture)) catch e {
    return io.report(1, "touchline: {e}")
  }

  0
}
