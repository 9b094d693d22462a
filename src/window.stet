// Puts the window together, from the back to the front. One SVG unit is a millimeter of pitch.
import codec
import sha256
import ./animation { key, transform, tween, while_growing }
import ./border { margin }
import ./exposure
import ./full_time
import ./goals
import ./grass
import ./mushrooms
import ./palette { lead }
import ./pitch
import ./ring
import ./schedule { Schedule, Spores, Turn, TurnSeconds }
import ./scoreboard
import ./svg
import ./traces

// The seed cuts and colors the glass. With no clock or chance to consult, the same arguments always
// give the same window.
pub fn draw(spores: Spores, seed: Int, turn_seconds: TurnSeconds? = none) -> Text uses nothing {
  plan = Schedule(spores, turn_seconds)
  turns = plan.turns
  trimmings = if turns.size > 1 { "{full_time.draw(plan)}\n{scoreboard.draw(plan)}\n" } else { "" }
  (width, height) = (F64(pitch.length) + 2 * margin, F64(pitch.width) + 2 * margin)
  markup = """
    <svg xmlns="http://www.w3.org/2000/svg" viewBox="{-margin} {-margin} {width} {height}" stroke-linejoin="round">
    <title>Mushrooms on the Touchline</title>
    <desc>A fairy ring spreads over a stained glass football pitch, from {origins(spores)}.</desc>
    <rect x="{-margin}" y="{-margin}" width="{width}" height="{height}" fill="{lead}"/>
    {grass.draw(plan, seed)}
    {goals.draw(turns)}
    {chalk()}
    {traces.draw(turns)}
    {widening_rings(turns)}
    {border.draw()}
    {turns.map(turn => landing_spore(turn)).join("\n")}
    {trimmings}{mushrooms.draw(turns)}
    </svg>

    """
  svg.prefix_ids(markup, id_prefix(spores, seed, turn_seconds))
}

// Windows that are pasted into one page share its ids, so each starts its own with a digest of all
// that it's drawn from.
fn id_prefix(spores: Spores, seed: Int, turn_seconds: TurnSeconds?) -> Text {
  chosen = if turn_seconds is some(seconds) { "{seconds}" } else { "usual" }
  digest = sha256.sha256("seed {seed}, turn {chosen}, {origins(spores)}")
  "w{codec.hex(digest[..8])}_"
}

fn origins(spores: Spores) -> Text {
  places = spores.map(spore => "{spore}").join(" and then ")
  if spores.size == 1 { "a spore at {places}" } else { "spores at {places}" }
}

// The chalk is a strip of white glass with lead on both sides.
fn chalk() -> Text {
  """
    <defs><path id="chalk" d="{svg.path_of(pitch.chalk)}" fill="none" stroke-linecap="round"/></defs>
    <use href="#chalk" stroke="{lead}" stroke-width="{exposure.chalk_lead}"/>
    <use href="#chalk" stroke="#f1edda" stroke-width="520"/>
    """
}

// A ring shows only on the grass. It has no size before its turn, and rests beyond the grass after.
fn widening_rings(turns: [Turn]) -> Text {
  (width, height) = (pitch.length + 2 * pitch.apron, pitch.width + 2 * pitch.apron)
  """
    <defs>
    <clipPath id="grass"><rect x="{-pitch.apron}" y="{-pitch.apron}" width="{width}" height="{height}"/></clipPath>
    {turns.map(turn => widening_circle(turn)).join("\n")}
    </defs>
    <g clip-path="url(#grass)">
    {turns.map(turn => while_growing(turn, thread(turn.id("ring")))).join("\n")}
    </g>
    """
}

fn widening_circle(turn: Turn) -> Text {
  (spore, last, id) = (turn.ring.spore, turn.ring.last_radius(), turn.id("ring"))
  widen = tween(turn, "r", [key(0, "0"), key(last, svg.number(last))])
  "<circle id=\"{id}\" class=\"ring\" cx=\"{spore.x}\" cy=\"{spore.y}\" r=\"0\" fill=\"none\">{widen}</circle>"
}

// Paints a circle as a bright thread with a dark edge, in a soft halo.
fn thread(id: Str) -> Text {
  """
    <use href="#{id}" stroke="#f4ffb0" stroke-opacity="0.14" stroke-width="2600"/>
    <use href="#{id}" stroke="#f4ffb0" stroke-opacity="0.3" stroke-width="1200"/>
    <use href="#{id}" stroke="{lead}" stroke-opacity="0.45" stroke-width="620"/>
    <use href="#{id}" stroke="#fffde6" stroke-width="380"/>
    """
}

// The spore appears almost at once, while it's large. It shrinks as it falls away from the viewer,
// and fades once its ring has gone.
fn landing_spore(turn: Turn) -> Text {
  (first, last) = (F64(ring.first_radius), turn.ring.last_radius())
  fall = transform(turn, "scale", [key(first, "5"), key(first / 4, "3"), key(0, "1")])
  fade = tween(turn, "opacity", [
    key(first, "0"),
    key(first * 0.9, "1"),
    key(last - F64(ring.afterglow), "1"),
    key(last, "0"),
  ])
  """
    <g transform="translate({svg.pair(turn.ring.spore.place())})"><g opacity="0">{fade}{fall}
    <circle r="1300" fill="#f4ffb0" fill-opacity="0.25"/>
    <circle r="560" fill="#fffde6" stroke="{lead}" stroke-width="160"/>
    </g></g>
    """
}
