// Reads a saved picture as a person would: by its headings, its legend and its axes.
import vectors { Vec2, vec2 }

// One line of the file. `color` is the one that a style sheet gives its class, if any.
pub data Shape { source: Text, kind: Text, color: Text? }

fn between(text: Str, before: Str, after: Str) -> Text? {
  (_, rest) = text.cut_text(before)
  (inside, _) = (try rest).cut_text(after)
  Text(inside)
}

fn number(text: Str) -> F64 { text.to_float() else panic("{text} isn't a number") }

pub fn Shape.number(self, attribute: Str) -> F64 {
  number(between(@source, " {attribute}='", "'") else panic("there's no {attribute}"))
}

pub fn Shape.text(self) -> Text { between(@source, ">", "<") else panic("there's no text") }

pub fn Shape.points(self) -> List<Vec2<F64>> {
  points = between(@source, " points='", "'") else panic("there are no points")
  points.words().map(word => {
    (x, some(y)) = word.cut(',') else panic("{word} has no comma")
    vec2(number(x), number(y))
  })
}

// Returns the corners of the room that a text takes, in a font of the usual proportions.
pub fn Shape.text_box(self) -> (Vec2<F64>, Vec2<F64>) {
  classes = @kind.words().list()
  size = if classes.has("title") { 22.0 } else if classes.has("tick") { 11.0 } else { 13.0 }
  width = 0.6 * size * F64(@text().char_count())
  part_before = if classes.has("end") { 1.0 } else if classes.has("middle") { 0.5 } else { 0.0 }
  low = vec2(@number("x") - part_before * width, @number("y") - 0.8 * size)
  (low, low + vec2(width, size))
}

// A heading, and the shapes between it and the next.
pub data Panel { heading: Shape, shapes: List<Shape> }

// The first panel is the title's, and has the legend.
pub data Picture { size: Vec2<F64>, panels: List<Panel> }

pub fn Picture.new(svg: Str) -> Picture {
  style = between(svg, "<style>", "</style>") else panic("there's no style sheet")

  // A color only shows on the shapes that are painted with it.
  for (kind, paint) in [("line", "stroke"), ("trace", "stroke"), ("band", "fill")] {
    expect (between(style, "\n.{kind} \{", "}") else "").contains(" {paint}: currentColor;")
  }

  var panels = List<Panel>()
  for line in svg.lines() {
    classes = between(line, " class='", "'") else continue
    color = classes.words().filter_map(name => between(svg, "\n.{name} \{ color: ", " ")).first()
    (kind, _) = classes.cut(' ')
    shape = Shape { source: line, kind: if color is none { classes } else { kind }, color }
    if kind is "title" | "heading" {
      panels.push(Panel { heading: shape, shapes: [] })
    } else {
      panels[panels.size - 1].shapes.push(shape)
    }
  }

  size = (between(svg, `viewBox="0 0 `, `"`) else panic("there's no size")).words().map(number)
  Picture { size: vec2(size[0], size[1]), panels }
}

pub fn Picture.panel(self, heading: Str) -> Panel {
  @panels.first_where(panel => panel.heading.text() == heading) else panic("there's no {heading}")
}

// Reads the list under this heading, as "name: value". It expects each value to be beside its name,
// and the rows to run down the page without leaving it.
pub fn Picture.rows(self, heading: Str) -> List<Text> {
  panel = @panel(heading)
  (names, values) = (panel.all("note"), panel.all("value"))
  expect values.size == names.size

  var rows = List<Text>(), above = panel.heading.number("y")
  for at, name in names {
    value = values[at]
    expect value.number("y") == name.number("y") and value.number("x") > name.number("x")
    expect above + 13.0 < name.number("y") and value.text_box().1.y < @size.y
    above = name.number("y")
    rows.push("{name.text()}: {value.text()}")
  }

  rows
}

// Expects no text to cover another. One box may rest on another, as a plot's lowest label does on
// its leftmost when a tick lies on the bottom of its frame.
pub fn Picture.expect_texts_apart(self) {
  var boxes = List<(Vec2<F64>, Vec2<F64>)>()
  for shape in @texts() {
    (low, high) = shape.text_box()
    expect boxes.all(((from, to)) => {
      shared = high.min(to) - low.max(from)
      shared.x < 0.0 or shared.y < 1e-9
    })

    boxes.push((low, high))
  }
}

pub fn Picture.texts(self) -> List<Shape> {
  shapes = @panels.flat_map(panel => [panel.heading] + panel.shapes)
  shapes.filter(shape => shape.source.contains("<text "))
}

// Returns the color of the sample that's just before these words in the legend.
pub fn Picture.legend_color(self, words: Str) -> Text {
  shapes = @panels[0].shapes
  at = shapes.find_where(shape => shape.source.contains(">{words}<")) else panic("no {words}")
  shapes[at - 1].color else panic("{words} has no color")
}

pub fn Panel.all(self, kind: Str) -> List<Shape> { @shapes.filter(shape => shape.kind == kind) }

// Returns the only shape of this kind and color.
pub fn Panel.one(self, kind: Str, color: Str? = none) -> Shape {
  [shape] = @all(kind).filter(each => color is none or each.color == color)
    else panic("{@heading.text()} should have one {kind}")
  shape
}

// `pixel` is where the tick's grid line is.
pub data Tick { value: F64, pixel: F64 }

// Returns the ticks of the upright axis, or else of the level one.
pub fn Panel.ticks(self, is_upright: Bool) -> List<Tick> {
  var ticks = List<Tick>()
  for at, label in @shapes {
    if label.kind != if is_upright { "tick end" } else { "tick middle" } { continue }
    end = @shapes[at - 1].points()[0]
    pixel = if is_upright { end.y } else { end.x }
    expect label.number(if is_upright { "y" } else { "x" }).is_near(pixel, 5.0)
    ticks.push(Tick { value: number(label.text()), pixel })
  }

  expect ticks.size >= 2
  ticks
}

// What a plot shows in one column.
pub data Column { low: F64, high: F64, line: F64 }

// `per_pixel` is how much a value changes in a pixel's height.
pub data Curve { columns: List<Column>, per_pixel: F64 }

// Reads the band and the line of this color against the upright axis.
pub fn Panel.curve(self, color: Str) -> Curve {
  ticks = @ticks(is_upright: true)
  top = ticks[ticks.size - 1]
  per_pixel = (top.value - ticks[0].value) / (ticks[0].pixel - top.pixel)
  frame = @one("frame")
  line = @one("line", color).points()
  band = @one("band", color).points()
  expect per_pixel > 0.0 and band.size == 2 * line.size

  // The columns fill the frame, and nothing spills out of it.
  left = frame.number("x")
  column_width = frame.number("width") / F64(line.size)
  highest = frame.number("y")
  lowest = highest + frame.number("height")
  columns = List.filled_by(line.size, at => {
    values = [band[band.size - 1 - at], band[at], line[at]].map(point => {
      expect point.x.is_near(left + (F64(at) + 0.5) * column_width, 0.06)
      expect highest <= point.y <= lowest
      top.value + (top.pixel - point.y) * per_pixel
    })

    Column { low: values[0], high: values[1], line: values[2] }
  })

  Curve { columns, per_pixel }
}
