// Reads values back from a panel of the finished SVG, as a person would: by its labeled grid.

// A pixel position and the value that its label gives.
type Tick { pixel: F64, value: F64 }

pub type Panel { source: Text, across: List<Tick>, up: List<Tick> }

fn between(text: Str, start: Str, end: Str) -> Text {
  rest = text.cut_text(start).1 else panic("{start} is missing")
  rest.cut_text(end).0
}

pub fn number(text: Str) -> F64 {
  text.replace(",", "").trim_suffix("%").to_float() else panic("{text} isn't a number")
}

fn pixels_of(element: Str) -> List<(F64, F64)> {
  if element.starts_with("<circle") {
    return [(number(between(element, "cx=\"", "\"")), number(between(element, "cy=\"", "\"")))]
  }

  between(element, "points=\"", "\"").words().map(pair => {
    (x, some(y)) = pair.cut(',') else panic("a point has two numbers")
    (number(x), number(y))
  })
}

pub fn Panel.new(svg: Str, id: Str) -> Panel {
  group = between(svg, "<g id=\"{id}\">", "<g id=")
  source = group.replace(between(group, "<g class=\"legend\">", "</g>"), "")
  var across = List<Tick>(), up = List<Tick>(), grid = (0.0, 0.0)
  for element in source.lines() {
    if element.contains("class=\"grid\"") { grid = pixels_of(element)[0] }
    if element.contains("class=\"tick ") {
      value = number(between(element, ">", "<"))
      if element.contains("across") {
        across.push(Tick { pixel: grid.0, value })
      } else {
        up.push(Tick { pixel: grid.1, value })
      }
    }
  }

  for ticks in [across, up] {
    for tick in ticks {
      expect value_at(ticks, tick.pixel).is_near(tick.value, blur(ticks))
    }
  }

  Panel { source, across, up }
}

// A position is rounded to a thousandth of a pixel, and so are the ticks that it's read against.
// This is the most that those can add up to, in the axis's own units.
fn blur(ticks: [Tick]) -> F64 { (value_at(ticks, 0.004) - value_at(ticks, 0.0)).abs() }

pub fn Panel.width_blur(self) -> F64 { blur(@across) }
pub fn Panel.height_blur(self) -> F64 { blur(@up) }

fn value_at(ticks: [Tick], pixel: F64) -> F64 {
  (first, last) = (ticks[0], ticks[ticks.size - 1])
  first.value + (last.value - first.value) * (pixel - first.pixel) / (last.pixel - first.pixel)
}

// Returns the points of each line or dot that has this class.
pub fn Panel.shapes(self, class: Str) -> List<List<(F64, F64)>> {
  @pixels(class).map(points => points.map(((x, y)) => (value_at(@across, x), value_at(@up, y))))
}

fn Panel.pixels(self, class: Str) -> List<List<(F64, F64)>> {
  @source.lines().filter(element => element.contains("class=\"{class}\"")).map(pixels_of)
}

// The same, for shapes whose points have to be at whole numbers.
pub fn Panel.counts(self, class: Str) -> List<List<(Int, Int)>> {
  @shapes(class)
    .map(points => points.map(((x, y)) => (whole_number(@across, x), whole_number(@up, y))))
}

fn whole_number(ticks: [Tick], value: F64) -> Int {
  expect value.is_near(value.round(), blur(ticks))
  value.round().to_int() else panic("it's finite")
}

// Returns what each label with this class says, and how far across it is.
pub fn Panel.labels(self, class: Str) -> List<(Text, F64)> {
  @source.lines().filter(element => element.contains("class=\"{class}\"")).map(element => {
    (between(element, ">", "<"), value_at(@across, number(between(element, " x=\"", "\""))))
  })
}

// Returns none if the line doesn't pass over `across`.
pub fn Panel.height_at(self, points: [(F64, F64)], across: F64) -> F64? {
  for index in 1..points.size {
    ((x0, y0), (x1, y1)) = (points[index - 1], points[index])
    if x0 < x1 and x0 - blur(@across) <= across <= x1 + blur(@across) {
      return y0 + (y1 - y0) * (across - x0) / (x1 - x0)
    }
  }

  none
}

// The grid lines span the plot: the first one from bottom to top, and the last from side to side.
pub fn Panel.shows(self, point: (F64, F64)) -> Bool {
  [upright, .., level] = @shapes("grid") else panic("there's no grid")
  level[0].0 <= point.0 <= level[1].0 and upright[0].1 <= point.1 <= upright[1].1
}

// Returns the count at the plot's right edge, where the level grid lines end.
pub fn Panel.last_count(self) -> Int {
  grid = @shapes("grid")
  whole_number(@across, grid[grid.size - 1][1].0)
}

// The pixels that something takes up, from the picture's top left corner.
pub data Extent { left: F64, top: F64, right: F64, bottom: F64 }

// It's negative if they overlap.
pub fn Extent.gap_to(self, other: Extent) -> F64 {
  across = max(other.left - @right, @left - other.right)
  max(across, max(other.top - @bottom, @top - other.bottom))
}

// These are the widths in Helvetica Bold and Arial Bold, in thousandths of the font's size.
table bold_width(letter: u8) -> Int {
  ' ' or ',' or '.' => 278
  't'               => 333
  '%'               => 889
  else              => 556
}

// Returns each note's text, and the space that its letters fill at 12 pixels.
pub fn Panel.notes(self) -> List<(Text, Extent)> {
  @source.lines().filter(element => element.contains("class=\"note ")).map(element => {
    text = between(element, ">", "<")
    (x, y) = (number(between(element, " x=\"", "\"")), number(between(element, " y=\"", "\"")))
    width = 0.012 * F64(text.bytes.sum(letter => bold_width(letter)))
    (text, Extent { left: x, top: y - 9.0, right: x + width, bottom: y + 3.0 })
  })
}

// Returns the middle of each dot that has this class.
pub fn Panel.dots(self, class: Str) -> List<Extent> {
  @pixels(class).map(points => {
    (x, y) = points[0]
    Extent { left: x, top: y, right: x, bottom: y }
  })
}

pub fn Panel.holds(self, extent: Extent) -> Bool {
  [[(_, bottom), (_, top)], .., [(left, _), (right, _)]] =
    @pixels("grid") else panic("there's no grid")
  left <= extent.left and extent.right <= right and top <= extent.top and extent.bottom <= bottom
}
