// SVG animations that all last for the whole loop, and so stay in step however long they play.
// A turn's play runs on its ring's clock.
import ./schedule { Turn }

// The value that an attribute has when a turn's ring reaches a radius.
pub data Keyframe { radius: F64, value: Text }

pub fn key(radius: F64, value: Str) -> Keyframe { Keyframe { radius, value } }

// The value that an attribute has at a time from the loop's start.
pub data Cue { time: F64, value: Text }

pub fn cue(time: F64, value: Str) -> Cue { Cue { time, value } }

pub fn cues(turn: Turn, keys: [Keyframe]) -> List<Cue> {
  keys.map(frame => cue(time_in(turn, frame.radius), frame.value))
}

// Moves an attribute evenly from each keyframe to the next. It rests before the first and after the
// last.
pub fn tween(turn: Turn, attribute: Str, keys: [Keyframe]) -> Text {
  tween_loop(turn.loop_seconds, attribute, cues(turn, keys))
}

// The same for an attribute that changes in more than one turn.
pub fn tween_loop(loop_seconds: Int, attribute: Str, steps: [Cue]) -> Text {
  "<animate attributeName=\"{attribute}\" {timeline(loop_seconds, steps)}/>"
}

// The same for the element with an id, from outside it.
pub fn tween_other(loop_seconds: Int, id: Str, attribute: Str, steps: [Cue]) -> Text {
  "<animate href=\"#{id}\" attributeName=\"{attribute}\" {timeline(loop_seconds, steps)}/>"
}

// The same for a transform, such as "translate" or "scale".
pub fn transform(turn: Turn, kind: Str, keys: [Keyframe]) -> Text {
  transform_loop(turn.loop_seconds, kind, cues(turn, keys))
}

pub fn transform_loop(loop_seconds: Int, kind: Str, steps: [Cue]) -> Text {
  "<animateTransform attributeName=\"transform\" type=\"{kind}\" {timeline(loop_seconds, steps)}/>"
}

// Shows a hidden element from the very instant of each span's first time until that of its second.
pub fn shown_during(loop_seconds: Int, spans: [(F64, F64)]) -> Text {
  times = spans.flat_map(((from, until)) => [from, until].map(time => key_time(loop_seconds, time)))
  values = "hidden;{"visible;hidden;".repeat(spans.size)}hidden"
  steps = "calcMode=\"discrete\" keyTimes=\"0;{times.join(";")};1\" values=\"{values}\""
  "<animate attributeName=\"visibility\" {steps} {looping(loop_seconds)}/>"
}

// Hides something but for the time that a turn's ring grows. A browser would otherwise go on
// painting it, even where it's clear or out of view.
pub fn while_growing(turn: Turn, markup: Str) -> Text {
  span = (time_in(turn, 0), time_in(turn, turn.ring.last_radius()))
  "<g visibility=\"hidden\">{shown_during(turn.loop_seconds, [span])}\n{markup}\n</g>"
}

fn time_in(turn: Turn, radius: F64) -> F64 {
  if not (0 <= turn.ring.progress(radius) <= 1) { panic("every event is inside its turn") }
  turn.time_at(radius)
}

fn timeline(loop_seconds: Int, steps: [Cue]) -> Text {
  require steps.size > 0

  times = steps.map(step => key_time(loop_seconds, step.time)).join(";")
  values = steps.map(step => step.value).join(";")
  (first, last) = (steps[0].value, steps[steps.size - 1].value)
  "keyTimes=\"0;{times};1\" values=\"{first};{values};{last}\" {looping(loop_seconds)}"
}

// Eight places time the ring to three thousandths of a millimeter in a loop of half a minute, and
// nine do in the longest match.
fn key_time(loop_seconds: Int, time: F64) -> Text {
  progress = time / F64(loop_seconds)
  if not (0 <= progress <= 1) { panic("every event is inside the loop") }
  progress.round_to(if loop_seconds <= 30 { 8 } else { 9 }).without_exponent()
}

fn looping(loop_seconds: Int) -> Text { "dur=\"{loop_seconds}s\" repeatCount=\"indefinite\"" }
