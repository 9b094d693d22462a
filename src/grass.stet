// Colors the panes and draws them.
import colors { Color }
import random { Rng }
import ./leading { Glass, Pane }
import ./palette { lead }
import ./svg

// A color in OKLCH, with its hue in degrees.
data Green { lightness: F64, chroma: F64, hue: F64 }

table typical(glass: Glass) -> Green {
  :moss    => Green { lightness: 0.57, chroma: 0.145, hue: 138 }
  :emerald => Green { lightness: 0.46, chroma: 0.12, hue: 151 }
  :lime    => Green { lightness: 0.66, chroma: 0.16, hue: 126 }
  :jade    => Green { lightness: 0.57, chroma: 0.115, hue: 164 }
  :pine    => Green { lightness: 0.36, chroma: 0.07, hue: 174 }
}

// Where the light comes through a pane, as a share of its width and height.
const highlights: List<(F64, F64)> = [
  (0.25, 0.25),
  (0.7, 0.3),
  (0.45, 0.5),
  (0.3, 0.75),
  (0.75, 0.7),
]

pub fn draw(seed: i128) -> Text {
  // The spore comes from the seed's stream 0.
  var rng = random.stream(seed, 1), drawn = List<Text>()
  for pane in leading.cut(edit rng) { drawn.push(glaze(edit rng, pane)) }

  """
    <defs>
    {List.filled_by(highlights.size, i => sheen(i)).join("\n")}
    </defs>
    <g stroke-width="300">
    {drawn.join("\n")}
    </g>
    """
}

// No two sheets of glass are quite alike.
fn glaze(edit rng: Rng, pane: Pane) -> Text {
  usual = typical(pane.glass)
  green = Green {
    ..usual,
    lightness: usual.lightness + (rng.float() - 0.5) * 0.11,
    hue: usual.hue + (rng.float() - 0.5) * 24,
  }

  outline = svg.polygon(pane.corners)
  glass = "<path class=\"pane\" d=\"{outline}\" fill=\"{green.color()}\"/>"
  glass
    + "<path d=\"{outline}\" fill=\"url(#sheen{rng.below(highlights.size)})\" stroke=\"{lead}\"/>"
}

fn Green.color(self) -> Color {
  angle = @hue.to_radians()
  colors.oklab(@lightness, @chroma * angle.cos(), @chroma * angle.sin())
}

// Handmade glass is uneven: thin and bright in one place, and dark toward the lead.
fn sheen(index: Int) -> Text {
  (x, y) = highlights[index]
  """
    <radialGradient id="sheen{index}" r="0.72" fx="{x}" fy="{y}">
    <stop stop-color="#eaffb0" stop-opacity="0.2"/><stop offset="0.3" stop-color="#eaffb0" stop-opacity="0.11"/><stop offset="0.6" stop-color="#205020" stop-opacity="0.08"/><stop offset="1" stop-color="#001008" stop-opacity="0.4"/>
    </radialGradient>
    """
}
