// Puts the window together, from the back to the front. One SVG unit is a millimeter of pitch.
import ./pitch
import ./svg

// The room around the pitch.
const margin = 10_000

pub fn draw() -> Text {
  (width, height) = (pitch.length + 2 * margin, pitch.width + 2 * margin)
  """
    <svg xmlns="http://www.w3.org/2000/svg" viewBox="{-margin} {-margin} {width} {height}" stroke-linejoin="round">
    <title>Mushrooms on the Touchline</title>
    <rect x="{-margin}" y="{-margin}" width="{width}" height="{height}" fill="#1c6b35"/>
    {chalk()}
    </svg>

    """
}

// The chalk is a strip of white glass with lead on both sides.
fn chalk() -> Text {
  """
    <defs><path id="chalk" d="{svg.path_of(pitch.chalk)}" fill="none" stroke-linecap="round"/></defs>
    <use href="#chalk" stroke="#14110f" stroke-width="960"/>
    <use href="#chalk" stroke="#f1edda" stroke-width="520"/>
    """
}
