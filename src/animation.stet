// SVG animations that all run on the ring's clock, and so stay in step however long they loop.
import ./ring { Ring }

// The value that an attribute has when the ring reaches a radius.
pub data Keyframe { radius: F64, value: Text }

pub fn key(radius: F64, value: Str) -> Keyframe { Keyframe { radius, value } }

// Moves an attribute evenly from each keyframe to the next. It rests before the first and after the
// last.
pub fn tween(ring: Ring, attribute: Str, keys: [Keyframe]) -> Text {
  "<animate attributeName=\"{attribute}\" {timeline(ring, keys)}/>"
}

// The same for a transform, such as "translate" or "scale".
pub fn transform(ring: Ring, kind: Str, keys: [Keyframe]) -> Text {
  "<animateTransform attributeName=\"transform\" type=\"{kind}\" {timeline(ring, keys)}/>"
}

// Shows a hidden element from the very instant of one radius until that of another.
pub fn shown_between(ring: Ring, from: F64, until: F64) -> Text {
  times = "0;{key_time(ring, from)};{key_time(ring, until)};1"
  steps = "calcMode=\"discrete\" keyTimes=\"{times}\" values=\"hidden;visible;hidden;hidden\""
  "<animate attributeName=\"visibility\" {steps} {looping(ring)}/>"
}

fn timeline(ring: Ring, keys: [Keyframe]) -> Text {
  require keys.size > 0

  times = keys.map(frame => key_time(ring, frame.radius)).join(";")
  values = keys.map(frame => frame.value).join(";")
  (first, last) = (keys[0].value, keys[keys.size - 1].value)
  "keyTimes=\"0;{times};1\" values=\"{first};{values};{last}\" {looping(ring)}"
}

// Eight places time the ring to two thousandths of a millimeter.
fn key_time(ring: Ring, radius: F64) -> Text {
  progress = ring.progress(radius)
  if not (0 <= progress <= 1) { panic("every event is inside the loop") }
  progress.round_to(8).without_exponent()
}

fn looping(ring: Ring) -> Text { "dur=\"{ring.seconds}s\" repeatCount=\"indefinite\"" }
