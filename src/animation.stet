// SVG animations that all last for a schedule's whole loop, and so stay in step however long they
// play.
import ./schedule { Schedule, Turn }

// The value that an attribute has at a time, in seconds from the loop's start.
pub data Cue { time: F64, value: Text }

pub fn at_time(time: F64, value: Str) -> Cue { Cue { time, value } }

// A turn's play runs on its ring's clock, so this is a cue for when that ring reaches a radius.
pub fn at_radius(turn: Turn, radius: F64, value: Str) -> Cue {
  at_time(time_in(turn, radius), value)
}

// Moves an attribute evenly from each cue to the next. It rests before the first and after the
// last. The animation goes inside its element, unless `target` gives that element's id.
pub fn tween(plan: Schedule, attribute: Str, cues: [Cue], target: Str? = none) -> Text {
  link = if target is some(id) { " href=\"#{id}\"" } else { "" }
  "<animate{link} attributeName=\"{attribute}\" {timeline(plan, cues)}/>"
}

// The same for a transform, such as "translate" or "scale".
pub fn transform(plan: Schedule, kind: Str, cues: [Cue]) -> Text {
  "<animateTransform attributeName=\"transform\" type=\"{kind}\" {timeline(plan, cues)}/>"
}

// Shows a hidden element from the very instant of each span's first time until that of its second.
pub fn shown_during(plan: Schedule, spans: [(F64, F64)]) -> Text {
  times = spans.flat_map(((from, until)) => [from, until].map(time => key_time(plan, time)))
  values = "hidden;{"visible;hidden;".repeat(spans.size)}hidden"
  steps = "calcMode=\"discrete\" keyTimes=\"0;{times.join(";")};1\" values=\"{values}\""
  "<animate attributeName=\"visibility\" {steps} {looping(plan)}/>"
}

// Hides something but for the time that a turn's ring grows. A browser would otherwise go on
// painting it, even where it's clear or out of view.
pub fn while_growing(plan: Schedule, turn: Turn, markup: Str) -> Text {
  span = (time_in(turn, 0), time_in(turn, turn.ring.last_radius()))
  "<g visibility=\"hidden\">{shown_during(plan, [span])}\n{markup}\n</g>"
}

fn time_in(turn: Turn, radius: F64) -> F64 {
  if not (0 <= turn.ring.progress(radius) <= 1) { panic("every event is inside its turn") }
  turn.time_at(radius)
}

fn timeline(plan: Schedule, cues: [Cue]) -> Text {
  require cues.size > 0

  times = cues.map(cue => key_time(plan, cue.time)).join(";")
  values = cues.map(cue => cue.value).join(";")
  (first, last) = (cues[0].value, cues[cues.size - 1].value)
  "keyTimes=\"0;{times};1\" values=\"{first};{values};{last}\" {looping(plan)}"
}

// Eight places time the ring to three thousandths of a millimeter in a loop of half a minute, and
// nine do in the longest match.
fn key_time(plan: Schedule, time: F64) -> Text {
  progress = time / F64(plan.seconds)
  if not (0 <= progress <= 1) { panic("every event is inside the loop") }
  progress.round_to(if plan.seconds <= 30 { 8 } else { 9 }).without_exponent()
}

fn looping(plan: Schedule) -> Text { "dur=\"{plan.seconds}s\" repeatCount=\"indefinite\"" }
