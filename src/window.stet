// Puts the window together, from the back to the front. One SVG unit is a millimeter of pitch.
import codec
import sha256
import ./animation { at_radius, transform, tween, while_growing }
import ./border { margin }
import ./full_time
import ./grass
import ./mushrooms
import ./nets
import ./ornaments
import ./palette { chalk_lead, chalk_white, lead }
import ./pitch
import ./ring
import ./schedule { Schedule, Spores, Turn, TurnSeconds }
import ./scoreboard
import ./svg
import ./traces

// The seed cuts and colors the glass. With no clock or chance to consult, the same arguments always
// give the same window.
pub fn draw(spores: Spores, seed: Int, turn_seconds: TurnSeconds? = none) -> Text uses nothing {
  plan = Schedule(spores, turn_seconds)
  trimmings = if plan.is_match { "{full_time.draw(plan)}\n{scoreboard.draw(plan)}\n" } else { "" }
  (width, height) = (F64(pitch.length) + 2 * margin, F64(pitch.width) + 2 * margin)
  markup = """
    <svg xmlns="http://www.w3.org/2000/svg" viewBox="{-margin} {-margin} {width} {height}" stroke-linejoin="round">
    <title>Mushrooms on the Touchline</title>
    <desc>A fairy ring spreads over a stained glass football pitch, from {origins(spores)}.</desc>
    <rect x="{-margin}" y="{-margin}" width="{width}" height="{height}" fill="{lead}"/>
    {grass.draw(plan, seed)}
    {nets.draw(plan)}
    {chalk()}
    {traces.draw(plan)}
    {widening_rings(plan)}
    {ornaments.gleam()}
    {border.draw()}
    {plan.turns.map(turn => landing_spore(plan, turn)).join("\n")}
    {trimmings}{mushrooms.draw(plan)}
    </svg>

    """
  svg.prefix_ids(markup, id_prefix(spores, seed, turn_seconds))
}

// Windows that are pasted into one page share its ids, so each starts its own with a digest of all
// that it's drawn from.
fn id_prefix(spores: Spores, seed: Int, turn_seconds: TurnSeconds?) -> Text {
  chosen = if turn_seconds is some(seconds) { "{seconds}" } else { "usual" }
  digest = sha256.sha256("seed {seed}, turn {chosen}, {origins(spores)}")
  "w{codec.hex(digest[..8])}_"
}

fn origins(spores: Spores) -> Text {
  places = spores.map(spore => "{spore}").join(" and then ")
  if spores.size == 1 { "a spore at {places}" } else { "spores at {places}" }
}

// The chalk is a strip of white glass with lead on both sides.
fn chalk() -> Text {
  """
    <defs><path id="chalk" d="{svg.path_of(pitch.chalk)}" fill="none" stroke-linecap="round"/></defs>
    <use href="#chalk" stroke="{lead}" stroke-width="{chalk_lead}"/>
    <use href="#chalk" stroke="{chalk_white}" stroke-width="520"/>
    """
}

// A ring shows only on the grass. It has no size before its turn, and rests beyond the grass after.
fn widening_rings(plan: Schedule) -> Text {
  (width, height) = (pitch.length + 2 * pitch.apron, pitch.width + 2 * pitch.apron)
  """
    <defs>
    <clipPath id="grass"><rect x="{-pitch.apron}" y="{-pitch.apron}" width="{width}" height="{height}"/></clipPath>
    {plan.turns.map(turn => widening_circle(plan, turn)).join("\n")}
    </defs>
    <g clip-path="url(#grass)">
    {plan.turns.map(turn => while_growing(plan, turn, thread(turn.id("ring")))).join("\n")}
    </g>
    """
}

fn widening_circle(plan: Schedule, turn: Turn) -> Text {
  (spore, last, id) = (turn.ring.spore, turn.ring.last_radius(), turn.id("ring"))
  widen = tween(plan, "r", [at_radius(turn, 0, "0"), at_radius(turn, last, svg.number(last))])
  "<circle id=\"{id}\" class=\"ring\" cx=\"{spore.x}\" cy=\"{spore.y}\" r=\"0\" fill=\"none\">{widen}</circle>"
}

// Paints a circle as a bright thread with a dark edge, in a soft halo.
fn thread(id: Str) -> Text {
  """
    <use href="#{id}" stroke="#f4ffb0" stroke-opacity="0.14" stroke-width="2600"/>
    <use href="#{id}" stroke="#f4ffb0" stroke-opacity="0.3" stroke-width="1200"/>
    <use href="#{id}" stroke="{lead}" stroke-opacity="0.45" stroke-width="620"/>
    <use href="#{id}" stroke="#fffde6" stroke-width="380"/>
    """
}

// The spore appears almost at once, while it's large. It shrinks as it falls away from the viewer,
// and fades once its ring has gone.
fn landing_spore(plan: Schedule, turn: Turn) -> Text {
  (first, last) = (F64(ring.first_radius), turn.ring.last_radius())
  fall = transform(plan, "scale", [
    at_radius(turn, first, "5"),
    at_radius(turn, first / 4, "3"),
    at_radius(turn, 0, "1"),
  ])
  fade = tween(plan, "opacity", [
    at_radius(turn, first, "0"),
    at_radius(turn, first * 0.9, "1"),
    at_radius(turn, last - F64(ring.afterglow), "1"),
    at_radius(turn, last, "0"),
  ])
  """
    <g transform="translate({svg.pair(turn.ring.spore.place())})"><g opacity="0">{fade}{fall}
    <circle r="1300" fill="#f4ffb0" fill-opacity="0.25"/>
    <circle r="560" fill="#fffde6" stroke="{lead}" stroke-width="160"/>
    </g></g>
    """
}
