// Colors the panes, and lights each one as each ring passes over it.
import colors { Color }
import random { Rng }
import ./animation { Cue, at_radius }
import ./convex
import ./exposure
import ./geometry { Point }
import ./leading { Glass, Pane }
import ./palette { lead, pane_lead }
import ./ring { Ring, afterglow }
import ./schedule { Schedule, Turn }
import ./svg

// A color in OKLCH, with its hue in degrees.
data Green { lightness: F64, chroma: F64, hue: F64 }

table typical(glass: Glass) -> Green {
  :moss    => Green { lightness: 0.52, chroma: 0.14, hue: 140 }
  :emerald => Green { lightness: 0.42, chroma: 0.11, hue: 151 }
  :lime    => Green { lightness: 0.6, chroma: 0.15, hue: 131 }
  :jade    => Green { lightness: 0.52, chroma: 0.11, hue: 164 }
  :pine    => Green { lightness: 0.33, chroma: 0.07, hue: 174 }
}

// Where the light comes through a pane, as a share of its width and height.
const highlights: List<(F64, F64)> = [
  (0.25, 0.25),
  (0.7, 0.3),
  (0.45, 0.5),
  (0.3, 0.75),
  (0.75, 0.7),
]

pub fn draw(plan: Schedule, seed: Int) -> Text {
  // The spores come from the seed's streams 0 and below.
  var rng = random.stream(seed, 1), drawn = List<Text>()
  panes = leading.cut(edit rng)
  exposures = exposure.of_each(panes)
  for i, pane in panes {
    (green, highlight) = (pick_green(edit rng, pane.glass), rng.below(highlights.size))
    if exposures[i].is_hidden { continue }

    // A pane that shows only its lead has nothing to light.
    cues = plan.turns.flat_map(turn => lighting(turn, exposures[i].green, green))
    id = "pane{i}"
    light = if cues.is_empty() { "" } else { animation.tween(plan, "fill", cues, target: id) }
    drawn.push(glaze(pane, id, green, highlight, light))
  }

  """
    <defs>
    {List.filled_by(highlights.size, i => sheen(i)).join("\n")}
    </defs>
    <g stroke-width="{pane_lead}">
    {drawn.join("\n")}
    </g>
    """
}

// No two sheets of glass are quite alike.
fn pick_green(edit rng: Rng, glass: Glass) -> Green {
  usual = typical(glass)
  Green {
    ..usual,
    lightness: usual.lightness + (rng.float() - 0.5) * 0.11,
    hue: usual.hue + (rng.float() - 0.5) * 24,
  }
}

// The light's animation goes beside the glass. Inside, it would inherit the changing color, and
// Chromium would spend most of each frame on working out its style.
fn glaze(pane: Pane, id: Str, green: Green, highlight: Int, light: Str) -> Text {
  outline = svg.polygon(pane.corners)
  glass = "<path id=\"{id}\" class=\"pane\" d=\"{outline}\" fill=\"{green.color()}\"/>{light}"
  glass + "<path d=\"{outline}\" fill=\"url(#sheen{highlight})\" stroke=\"{lead}\"/>"
}

// The ring's radius when it reaches something, and when it leaves it.
data Passage { reached: F64, left: F64 }

// Returns none if there are no pieces.
fn passage_over(ring: Ring, pieces: [List<Point>]) -> Passage? {
  gaps = pieces.map(piece => convex.gap(piece, ring.spore.place()))
  radii = pieces.flat_map(piece => piece.map(corner => ring.radius_at(corner)))
  Passage { reached: try gaps.min_by(gap => gap), left: try radii.max_by(radius => radius) }
}

// A pane brightens from when the ring reaches what can be seen of it until the ring is halfway over
// that, and then cools slowly.
fn lighting(turn: Turn, pieces: [List<Point>], green: Green) -> List<Cue> {
  Passage { reached, left } = passage_over(turn.ring, pieces) else return []
  [
    at_radius(turn, reached, "{green.color()}"),
    at_radius(turn, (reached + left) / 2, "{green.lit(1).color()}"),
    at_radius(turn, left + F64(afterglow) / 4, "{green.lit(0.45).color()}"),
    at_radius(turn, left + F64(afterglow), "{green.color()}"),
  ]
}

// Sunlight makes a green brighter, richer and yellower. `share` runs from 0 to 1.
fn Green.lit(self, share: F64) -> Green {
  Green {
    lightness: @lightness + 0.33 * share,
    chroma: @chroma + 0.07 * share,
    hue: @hue - 7 * share,
  }
}

fn Green.color(self) -> Color {
  angle = @hue.to_radians()
  colors.oklab(@lightness, @chroma * angle.cos(), @chroma * angle.sin())
}

// Handmade glass is uneven: thin and bright in one place, and dark toward the lead.
fn sheen(index: Int) -> Text {
  (x, y) = highlights[index]
  """
    <radialGradient id="sheen{index}" r="0.72" fx="{x}" fy="{y}">
    <stop stop-color="#eaffb0" stop-opacity="0.2"/><stop offset="0.3" stop-color="#eaffb0" stop-opacity="0.11"/><stop offset="0.6" stop-color="#205020" stop-opacity="0.08"/><stop offset="1" stop-color="#001008" stop-opacity="0.4"/>
    </radialGradient>
    """
}
