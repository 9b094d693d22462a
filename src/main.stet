import cli
import io
import ./spore { Spore }
import ./window

// Writes a looping SVG of a stained glass pitch, where a fairy ring's mushrooms play a match.
data Options {
  seed: Int = 1,   // chooses where the spore lands, and how the glass is cut
  spore: Spore?,   // place the spore yourself, in meters from the top left corner
  out: cli.File?,  // save the window here instead of printing it
}

Options is cli.Cli {
  seed as "-s --seed N", spore as "--spore X,Y", out as "-o --out FILE"
}

fn main() -> u8 {
  options = cli.read<Options>("touchline") catch e { return cli.report(e) }
  picture = window.draw([options.spore else Spore.from_seed(options.seed)], options.seed)
  io.save_or_print(options.out?.path(), add => add(picture)) catch e {
    return io.report(1, "touchline: {e}")
  }

  0
}
