import cli
import io
import ./report
import ./schedule { Spores, TurnSeconds, max_spores }
import ./spore { Spore }
import ./window

// Writes a looping SVG of a stained glass pitch, where a fairy ring's mushrooms play a match.
data Options {
  seed: Int = 1,  // chooses where the spores land, and how the glass is cut
  turns: Turns?,  // play this many spores in turn, from 1 to 9 (by default, those placed, or 1)
  seconds: TurnSeconds?,  // make every turn last this many seconds, from 10 to 60
  placed: Placed,  // place the next spore yourself, in meters from the top left corner
  out: cli.File?,  // save the window here instead of printing it
  report: Bool,  // print the goals and the score instead of the window
} where placed.size <= (turns else max_spores), "--spore is given more times than --match allows"

type Turns = Int where 1 <= it <= max_spores, "has to be from 1 to 9"
type Placed = List<Spore> where it.size <= max_spores, "can't be given more than 9 times"

Options is cli.Cli {
  seed as "-s --seed N",
  turns as "--match N",
  seconds as "--turn S",
  placed as "--spore X,Y",
  out as "-o --out FILE"
}

// A placed spore takes the place of the seed's, so it doesn't change those that come after it.
fn Options.spores(self) -> Spores {
  count = @turns else max(@placed.size, 1)
  List.filled_by(count, i => @placed.get(i) else Spore.from_seed(@seed, i))
}

fn main() -> u8 {
  options = cli.read<Options>("touchline") catch e { return cli.report(e) }
  write(options) catch e { return io.report(1, "touchline: {e}") }

  0
}

// The window comes first, so that there's no report if it can't be saved.
fn write(options: Options) {
  spores = options.spores()
  if options.out is not none or not options.report {
    picture = window.draw(spores, options.seed, options.seconds)
    io.save_or_print(options.out?.path(), add => add(picture))
  }

  if options.report { io.write_stdout(report.write(spores, options.seconds)) }
}
