// Axes and shapes for the chart's panels. Each shape's look comes from its class, in style.html.
import markup

// A range of values, with a tick at each multiple of `step`.
pub data Axis { low: F64, high: F64, step: F64, unit: Text = "" } where low < high, step > 0.0

// Returns 1, 2 or 5 times a power of ten, which cuts `span` into at most `pieces` pieces.
pub fn round_step(span: F64, pieces: Int) -> F64 {
  least = span / F64(pieces)
  power = 10.0.pow(least.log10().floor())
  for multiple in [1.0, 2.0, 5.0] {
    if multiple * power >= least { return multiple * power }
  }

  10.0 * power
}

// An axis for something that's counted, whose ticks are whole numbers.
pub fn Axis.counting(high: F64, pieces: Int) -> Axis {
  Axis { low: 0.0, high, step: max(round_step(high, pieces), 1.0) }
}

// Moves both ends outward to the next tick.
pub fn Axis.rounded_out(self) -> Axis {
  Axis { ..self, low: (@low / @step).floor() * @step, high: (@high / @step).ceil() * @step }
}

// Rounding can leave an end a hair short of its tick.
const hair = 1e-6

pub fn Axis.ticks(self) -> List<F64> {
  var ticks = List<F64>(), multiple = (max(@low, 0.0) / @step - hair).ceil().abs()
  while multiple <= @high / @step + hair {
    ticks.push(multiple * @step)
    multiple += 1.0
  }

  ticks
}

pub fn Axis.label(self, tick: F64) -> Text {
  places = (-@step.log10() - hair).ceil().to_int() else panic("a step is finite")
  "{tick.to_fixed(max(places, 0)).with_commas()}{@unit}"
}

// A position in pixels, from the picture's top left corner.
pub data Point { x: F64, y: F64 }

pub fn Point.moved(self, right: F64, down: F64) -> Point { Point { x: @x + right, y: @y + down } }

pub data Area { left: F64, top: F64, width: F64, height: F64 }

pub fn Area.right(self) -> F64 { @left + @width }
pub fn Area.bottom(self) -> F64 { @top + @height }

// An area of the picture in which values are plotted.
pub data Plot { area: Area, across: Axis, up: Axis }

pub fn Plot.point(self, across: F64, up: F64) -> Point {
  Point {
    x: @area.left + @area.width * (across - @across.low) / (@across.high - @across.low),
    y: @area.bottom() - @area.height * (up - @up.low) / (@up.high - @up.low),
  }
}

// Draws the grid and its labels, with the caption below.
pub fn Plot.frame(self, caption: Str) -> Html {
  var shapes = List<Html>()
  for tick in @across.ticks() {
    foot = @point(tick, @up.low)
    shapes.push(line("grid", [foot, @point(tick, @up.high)]))
    shapes.push(label("tick across", foot.moved(0.0, 18.0), @across.label(tick)))
  }

  for tick in @up.ticks() {
    start = @point(@across.low, tick)
    shapes.push(line("grid", [start, @point(@across.high, tick)]))
    shapes.push(label("tick up", start.moved(-9.0, 4.0), @up.label(tick)))
  }

  below = Point { x: @area.left + @area.width / 2.0, y: @area.bottom() + 40.0 }
  "{shapes}{label("caption", below, caption)}"
}

pub fn title(panel: Area, text: Str) -> Html {
  label("title", Point { x: panel.left, y: panel.top - 40.0 }, text)
}

// Each entry is a class of line, and what it stands for.
pub type KeyRow = List<(Literal, Literal)>

const key_row_height = 20.0

// A key's first row is just above its panel, and any others reach down into it.
pub fn legend(panel: Area, key: [KeyRow]) -> Html {
  first = Point { x: panel.left, y: panel.top - 18.0 }
  rows =
    List.filled_by(key.size, at => key_row(first.moved(0.0, key_row_height * F64(at)), key[at]))
  "<g class=\"legend\">\n{rows}</g>\n"
}

// Returns the part of a panel that its key leaves for the plot.
pub fn Area.below_key(self, key: [KeyRow]) -> Area {
  taken = key_row_height * F64(key.size - 1)
  Area { ..self, top: @top + taken, height: @height - taken }
}

fn key_row(start: Point, entries: KeyRow) -> Html {
  var shapes = List<Html>(), at = start
  for (class, meaning) in entries {
    shapes.push(line(class, [at, at.moved(20.0, 0.0)]))
    shapes.push(label("key", at.moved(27.0, 4.0), meaning))
    at = at.moved(46.0 + text_width(meaning), 0.0)
  }

  "{shapes}"
}

// A dot with a note beside it.
pub data Mark { at: Point, note: Text, prefers_below: Bool = false }

const note_height = 16.0

// Draws two marks. If their notes would crowd each other, the higher dot's goes above it, and the
// lower dot's below it. At the foot of the plot there's no room for that, so they're stacked.
pub fn Plot.marks(self, class: Str, marks: [Mark; 2]) -> Html {
  var starts = marks.map(mark => @note_start(mark, mark.prefers_below))
  if are_crowded(starts[0], marks[0].note, starts[1], marks[1].note) {
    (higher, lower) = if marks[0].at.y <= marks[1].at.y { (0, 1) } else { (1, 0) }
    starts[lower] = @note_start(marks[lower], prefers_below: true)
    starts[higher] = @note_start(marks[higher], prefers_below: false)
    starts[higher].y = min(starts[higher].y, starts[lower].y - note_height)
  }

  var shapes = List<Html>()
  for index, mark in marks {
    shapes.push(dot("mark {class}", mark.at, 5))
    shapes.push(label("note {class}", starts[index], mark.note))
  }

  "{shapes}"
}

// A note starts just right of its dot, or as near to that as fits inside the plot.
fn Plot.note_start(self, mark: Mark, prefers_below: Bool) -> Point {
  is_below = prefers_below and mark.at.y + 24.0 < @area.bottom()
  Point {
    x: min(mark.at.x + 7.0, @area.right() - text_width(mark.note) - 6.0),
    y: mark.at.y + if is_below { 17.0 } else { -7.0 },
  }
}

// Notes are bold, and the viewer's font may be wide, so they get more room than the estimate.
fn are_crowded(first: Point, first_text: Str, second: Point, second_text: Str) -> Bool {
  (first.y - second.y).abs() < note_height
    and second.x < first.x + 1.25 * text_width(first_text)
    and first.x < second.x + 1.25 * text_width(second_text)
}

// Estimates the width of small text. The real width depends on the viewer's fonts.
pub fn text_width(text: Str) -> F64 { 6.2 * F64(text.char_count()) }

fn pixels(value: F64) -> Text { value.to_fixed(3).without_trailing_zeros() }

fn point_list(points: [Point]) -> Text {
  points.map(point => "{pixels(point.x)},{pixels(point.y)}").join(" ")
}

pub fn line(class: Str, points: [Point]) -> Html {
  "<polyline class=\"{class}\" points=\"{point_list(points)}\"/>\n"
}

pub fn region(class: Str, corners: [Point]) -> Html {
  "<polygon class=\"{class}\" points=\"{point_list(corners)}\"/>\n"
}

pub fn dot(class: Str, center: Point, radius: Int) -> Html {
  "<circle class=\"{class}\" cx=\"{pixels(center.x)}\" cy=\"{pixels(center.y)}\" r=\"{radius}\"/>\n"
}

pub fn label(class: Str, at: Point, text: Str) -> Html {
  "<text class=\"{class}\" x=\"{pixels(at.x)}\" y=\"{pixels(at.y)}\">{text}</text>\n"
}
