// Puts the window together, from the back to the front. One SVG unit is a millimeter of pitch.
import ./animation { key, transform, tween }
import ./border { margin }
import ./goals
import ./grass
import ./mushrooms
import ./palette { lead }
import ./pitch
import ./ring { Ring }
import ./spore { Spore }
import ./svg
import ./teams
import ./traces

// The seed cuts and colors the glass. With no clock or chance to consult, the same spore and seed
// always give the same window.
pub fn draw(spore: Spore, seed: Int) -> Text uses nothing {
  fairy_ring = Ring(spore)
  players = teams.line_up(fairy_ring)
  (width, height) = (F64(pitch.length) + 2 * margin, F64(pitch.width) + 2 * margin)
  """
    <svg xmlns="http://www.w3.org/2000/svg" viewBox="{-margin} {-margin} {width} {height}" stroke-linejoin="round">
    <title>Mushrooms on the Touchline</title>
    <desc>A fairy ring spreads over a stained glass football pitch, from a spore at {spore}.</desc>
    <rect x="{-margin}" y="{-margin}" width="{width}" height="{height}" fill="{lead}"/>
    {grass.draw(fairy_ring, seed)}
    {goals.draw(fairy_ring, players)}
    {chalk()}
    {traces.draw(fairy_ring, players)}
    {widening_ring(fairy_ring)}
    {border.draw()}
    {landing_spore(fairy_ring)}
    {mushrooms.draw(fairy_ring, players)}
    </svg>

    """
}

// The chalk is a strip of white glass with lead on both sides.
fn chalk() -> Text {
  """
    <defs><path id="chalk" d="{svg.path_of(pitch.chalk)}" fill="none" stroke-linecap="round"/></defs>
    <use href="#chalk" stroke="{lead}" stroke-width="960"/>
    <use href="#chalk" stroke="#f1edda" stroke-width="520"/>
    """
}

// The ring is a bright thread with a dark edge, in a soft halo, and shows only on the grass.
fn widening_ring(fairy_ring: Ring) -> Text {
  (spore, last) = (fairy_ring.spore, fairy_ring.last_radius())
  widen = tween(fairy_ring, "r", [key(0, "0"), key(last, svg.number(last))])
  (width, height) = (pitch.length + 2 * pitch.apron, pitch.width + 2 * pitch.apron)
  """
    <defs>
    <clipPath id="grass"><rect x="{-pitch.apron}" y="{-pitch.apron}" width="{width}" height="{height}"/></clipPath>
    <circle id="ring" class="ring" cx="{spore.x}" cy="{spore.y}" r="0" fill="none">{widen}</circle>
    </defs>
    <g clip-path="url(#grass)">
    <use href="#ring" stroke="#f4ffb0" stroke-opacity="0.14" stroke-width="2600"/>
    <use href="#ring" stroke="#f4ffb0" stroke-opacity="0.3" stroke-width="1200"/>
    <use href="#ring" stroke="{lead}" stroke-opacity="0.45" stroke-width="620"/>
    <use href="#ring" stroke="#fffde6" stroke-width="380"/>
    </g>
    """
}

// The spore appears almost at once, while it's large. It shrinks as it falls away from the viewer,
// and fades once its ring has gone.
fn landing_spore(fairy_ring: Ring) -> Text {
  (first, last) = (F64(ring.first_radius), fairy_ring.last_radius())
  fall = transform(fairy_ring, "scale", [key(first, "5"), key(first / 4, "3"), key(0, "1")])
  fade = tween(fairy_ring, "opacity", [
    key(first, "0"),
    key(first * 0.9, "1"),
    key(last - F64(ring.afterglow), "1"),
    key(last, "0"),
  ])
  """
    <g transform="translate({svg.pair(fairy_ring.spore.place())})"><g opacity="0">{fade}{fall}
    <circle r="1300" fill="#f4ffb0" fill-opacity="0.25"/>
    <circle r="560" fill="#fffde6" stroke="{lead}" stroke-width="160"/>
    </g></g>
    """
}
