// A small SVG player. Tests use it to see what a viewer would, from the finished file alone.
import colors

// Returns an attribute of the first tag that has it.
pub fn attribute(markup: Str, name: Str) -> Text {
  (_, some(rest)) = markup.cut_text(" {name}=\"") else panic("no {name} in {markup}")
  rest.cut('"').0
}

// Returns the lines that draw the things of one class. Each thing has a line to itself.
pub fn of_class(picture: Str, class: Str) -> List<Text> {
  picture.lines().filter(line => line.contains(" class=\"{class}\"")).map(line => "{line}")
}

// Takes the window's own prefix off its ids and links, so that two windows can be compared.
pub fn unprefixed(picture: Str) -> Text {
  picture.replace(attribute(picture, "id").cut('_').0 + "_", "")
}

pub fn numbers(text: Str) -> List<F64> {
  text.split(',').map(part => part.to_float() else panic("{part} isn't a number"))
}

// Returns how light a color looks, from 0 to 1.
pub fn lightness(color: Str) -> F64 { (colors.parse(color) else panic("not a color")).to_oklab().0 }

pub data Track {
  name: Text,
  transform: Text?,  // such as "translate"
  seconds: F64,
  loops: F64,
  times: List<F64>,
  values: List<Text>,
  is_discrete: Bool,
}

pub fn tracks(markup: Str) -> List<Track> {
  markup.split('<').filter(tag => tag.starts_with("animate")).map(tag => Track {
    name: attribute(tag, "attributeName"),
    transform: if tag.starts_with("animateTransform") { attribute(tag, "type") } else { none },
    seconds: numbers(attribute(tag, "dur").trim_suffix("s"))[0],
    loops: match attribute(tag, "repeatCount") {
      "indefinite" => F64.infinity()
      count => numbers(count)[0]
    },
    times: numbers(attribute(tag, "keyTimes").replace(";", ",")),
    values: attribute(tag, "values").split(';').map(value => "{value}"),
    is_discrete: tag.contains("calcMode=\"discrete\""),
  })
}

pub fn track(markup: Str, name: Str) -> Track {
  tracks(markup).first_where(found => found.name == name) else panic("{name} isn't animated")
}

// Returns how much of the current loop has gone, or none if the animation has stopped.
pub fn Track.progress(self, seconds: F64) -> F64? {
  loops = seconds / @seconds
  if loops < @loops { loops - loops.floor() } else { none }
}

// Returns the latest keyframe when this much of the loop has gone.
pub fn Track.step(self, progress: F64) -> Int {
  @times.partition_point(time => time <= progress) - 1
}

pub fn Track.is_visible(self, progress: F64) -> Bool {
  @is_discrete and @values[@step(progress)] == "visible"
}

pub fn Track.at(self, progress: F64) -> List<F64> {
  step = @step(progress)
  before = numbers(@values[step])
  if step == @times.size - 1 { return before }
  after = numbers(@values[step + 1])
  share = (progress - @times[step]) / (@times[step + 1] - @times[step])
  List.filled_by(before.size, i => before[i] + (after[i] - before[i]) * share)
}

// Returns the value as an attribute would spell it. It can't blend colors.
pub fn Track.text_at(self, progress: F64) -> Text {
  if @is_discrete { return @values[@step(progress)] }
  value = @at(progress).map(number => "{number}").join(",")
  if @transform is some(kind) { "{kind}({value})" } else { value }
}
