// Reads a wall map back as an SVG viewer would, so that tests can ask what's painted where. It
// shares no code with the drawing, and all of its positions are on the page.

pub data Point { x: F64, y: F64 }
pub data Paint { color: Text, opacity: F64 }
pub data Shape { paint: Paint, loops: List<List<Point>>, is_relief: Bool }
pub data Label { words: Text, at: Point }
pub data Stroke { start: Point, end: Point, color: Text, width: F64 }

// A circle that isn't filled.
pub data Ring { center: Point, radius: F64, line_width: F64 }

// The large map, or one of the small ones. Its shapes are in the order that they're painted.
// They and its rings are clipped to its frame.
pub data Inset {
  corner: Point,
  width: F64,
  height: F64,
  shapes: List<Shape> = [],
  rings: List<Ring> = [],
  coast_width: F64 = 0.0,  // How far the coastline reaches into the water.
}

pub data Picture {
  insets: List<Inset> = [],
  rectangles: List<Shape> = [],
  circles: List<Point> = [],
  rings: List<Ring> = [],
  triangles: List<Point> = [],
  strokes: List<Stroke> = [],
  polygons: List<List<Point>> = [],
  labels: List<Label> = [],
}

data Tag { name: Text, attributes: Map<Text, Text>, is_empty: Bool, text_after: Text }

// `source` runs from just after a `<` up to the next one.
fn Tag.parse(source: Str) -> Tag {
  (inside, after) = source.cut('>')
  pieces = inside.replace("'", `"`).split('"').map(piece => Text(piece))
  var attributes = Map<Text, Text>()
  for i in 1..pieces.size by 2 {
    name = pieces[i - 1].words().last() else panic("an attribute has a name")
    attributes[name.trim_suffix("=")] = pieces[i]
  }

  Tag {
    name: inside.cut(' ').0,
    attributes,
    is_empty: inside.ends_with("/"),
    text_after: after else "",
  }
}

fn numbers_in(text: Str) -> List<F64> {
  text.replace("-", " -").words().map(word => word.to_float() else panic("{word} isn't a number"))
}

// A position or a size that's left out is 0.
fn Tag.number(self, name: Str) -> F64 { numbers_in(@attributes.get(name) else "0")[0] }

fn Tag.paint(self) -> Paint {
  Paint { color: @attributes["fill"], opacity: numbers_in(@attributes.get("opacity") else "1")[0] }
}

// What an element takes from those around it.
data Context {
  origin: Point = Point { x: 0.0, y: 0.0 },
  scale: F64 = 1.0,
  is_in_inset: Bool = false,
  is_relief: Bool = false,
}

fn Context.place(self, x: F64, y: F64) -> Point {
  Point { x: @origin.x + @scale * x, y: @origin.y + @scale * y }
}

fn Context.inside(self, tag: Tag) -> Context {
  var inner = self
  if tag.attributes.get("id") == "relief" { inner.is_relief = true }
  if tag.name == "svg" and tag.attributes.has("x") {
    [left, top, across, down] = numbers_in(tag.attributes["viewBox"]) else panic("a bad viewBox")
    scale = tag.number("width") / across
    if (scale * down - tag.number("height")).abs() > 1e-6 { panic("a map doesn't fill its frame") }
    inner.origin = @place(tag.number("x") - scale * left, tag.number("y") - scale * top)
    inner.scale *= scale
    inner.is_in_inset = true
  }

  if tag.attributes.get("transform") is some(transform) {
    (kind, rest) = transform.trim_suffix(")").cut('(')
    match (kind, numbers_in(rest else "")[..]) {
      ("translate", [x, y]) => inner.origin = inner.place(x, y)
      ("scale", [factor]) => inner.scale *= factor
      else => panic("this viewer doesn't know {transform}")
    }
  }

  inner
}

// Reads loops of the form "M x y l dx dy dx dy z".
fn Context.loops(self, path: Str) -> List<List<Point>> {
  path.split('M').list()[1..].map(part => {
    steps = numbers_in(part.replace("l", " ").replace("z", " "))
    var x = 0.0, y = 0.0
    List.filled_by(steps.size / 2, i => {
      (x, y) = (x + steps[2 * i], y + steps[2 * i + 1])
      @place(x, y)
    })
  })
}

fn Picture.add(edit self, tag: Tag, context: Context) {
  match tag.name {
    "svg" if context.is_in_inset => @insets.push(Inset {
      corner: Point { x: tag.number("x"), y: tag.number("y") },
      width: tag.number("width"),
      height: tag.number("height"),
    })
    "path" if context.is_in_inset => @insets[@insets.size - 1].shapes.push(Shape {
      paint: tag.paint(),
      loops: context.loops(tag.attributes["d"]),
      is_relief: context.is_relief,
    })
    "use" if tag.attributes["href"] == "#water" and tag.attributes.has("clip-path") =>
      @insets[@insets.size - 1].coast_width = context.scale * tag.number("stroke-width") / 2.0
    "path" if tag.attributes["d"].cut('m') is (start, some(_)) => {
      [x, y] = numbers_in(start[1..]) else panic("a triangle starts at its center")
      @triangles.push(context.place(x, y))
    }
    "rect" if tag.attributes["width"] != "100%" and tag.paint().color != "none" => {
      (left, top) = (tag.number("x"), tag.number("y"))
      (right, bottom) = (left + tag.number("width"), top + tag.number("height"))
      corners: List<(F64, F64)> = [(left, top), (right, top), (right, bottom), (left, bottom)]
      outline = corners.map(((x, y)) => context.place(x, y))
      @rectangles.push(Shape { paint: tag.paint(), loops: [outline], is_relief: false })
    }
    "circle" if tag.paint().color == "none" => {
      ring = Ring {
        center: context.place(tag.number("cx"), tag.number("cy")),
        radius: context.scale * tag.number("r"),
        line_width: context.scale * tag.number("stroke-width"),
      }

      if context.is_in_inset {
        @insets[@insets.size - 1].rings.push(ring)
      } else {
        @rings.push(ring)
      }
    }
    "circle" => @circles.push(context.place(tag.number("cx"), tag.number("cy")))
    "line" => @strokes.push(Stroke {
      start: context.place(tag.number("x1"), tag.number("y1")),
      end: context.place(tag.number("x2"), tag.number("y2")),
      color: tag.attributes["stroke"],
      width: context.scale * tag.number("stroke-width"),
    })
    "polygon" => @polygons.push(
      numbers_in(tag.attributes["points"]).chunks(2).map(pair => context.place(pair[0], pair[1]))
    )
    "text" => @labels.push(Label {
      words: tag.text_after,
      at: context.place(tag.number("x"), tag.number("y")),
    })
    else => {}
  }
}

pub fn view(svg: Str) -> Picture {
  var picture = Picture {}, open: List<Context> = [Context {}], water: Tag? = none
  for source in svg.split('<').list()[1..] {
    if source.starts_with("/") {
      open.pop()
      continue
    }

    tag = Tag.parse(source)
    context = open[open.size - 1].inside(tag)
    picture.add(tag, context)
    if tag.attributes.get("href") == "#water" {
      picture.add(water else panic("the water isn't defined"), context)
    }

    if tag.attributes.get("id") == "water" { water = tag }
    if not tag.is_empty { open.push(context) }
  }

  if open.size != 1 { panic("the tags don't pair up") }
  picture
}

// All the text in the order that it's drawn, with a bar between each label and the next.
pub fn Picture.words(self) -> Text { @labels.map(label => label.words).join("|") }

// SVG fills a point unless the loops wind around it as often one way as the other.
pub fn Shape.covers(self, at: Point) -> Bool {
  var turns = 0
  for points in @loops {
    for index, a in points {
      b = points[(index + 1) % points.size]
      side = (b.x - a.x) * (at.y - a.y) - (at.x - a.x) * (b.y - a.y)
      if a.y <= at.y < b.y and side > 0.0 { turns += 1 }
      if b.y <= at.y < a.y and side < 0.0 { turns -= 1 }
    }
  }

  turns != 0
}

// The center of a cell, with north at the top and west at the left.
pub fn Inset.center(self, x: Int, y: Int, columns: Int, rows: Int) -> Point {
  Point {
    x: @corner.x + @width * (F64(x) + 0.5) / F64(columns),
    y: @corner.y + @height * (F64(y) + 0.5) / F64(rows),
  }
}

// What's painted over the relief at a point, from the bottom up.
pub fn Inset.paints_at(self, at: Point) -> List<Paint> {
  var paints = List<Paint>()
  for shape in @shapes.filter(shape => shape.covers(at)) {
    if shape.is_relief { paints.clear() } else { paints.push(shape.paint) }
  }

  paints
}

// What the key shows over its ground color, for a spot that was buried this often. Each of its
// labels stands at the left of a swatch, and gives the least share that the swatch is for.
pub fn Picture.key_for(self, burials: Int, trials: Int) -> List<Paint> {
  first = @labels.find_where(label => label.words == "never") else panic("there's no key")
  var chosen = @labels[first]
  for label in @labels[first + 1..] {
    if label.words == "once" {
      if burials >= 1 { chosen = label }
    } else {
      percent = label.words.strip_suffix("%") else break
      if 100.0 * F64(burials) >= numbers_in(percent)[0] * F64(trials) { chosen = label }
    }
  }

  swatch = Point { x: chosen.at.x + 2.0, y: @labels[first].at.y }
  @rectangles.filter(shape => shape.covers(swatch))[1..].map(shape => shape.paint)
}
