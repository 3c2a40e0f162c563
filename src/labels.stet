// Finds a place for each name on the map, clear of the markers, the lines and the other names.
import ./lettering { Font }

// A rectangle on the page.
pub data Box { x: F64, y: F64, width: F64, height: F64 }

// A straight line on the page.
pub data Line { x1: F64, y1: F64, x2: F64, y2: F64 }

pub fn Line.middle(self) -> (F64, F64) { ((@x1 + @x2) / 2.0, (@y1 + @y2) / 2.0) }

// Names keep `radius` away from it.
pub data Marker {
  name: Text,
  x: F64,
  y: F64,
  radius: F64 = marker_radius,
  is_on_line: Bool = false,
  font: Font = :village,
}

pub const marker_radius = 10.0

fn Box.overlap(self, other: Box) -> F64 {
  across = min(@x + @width, other.x + other.width) - max(@x, other.x)
  down = min(@y + @height, other.y + other.height) - max(@y, other.y)
  max(across, 0.0) * max(down, 0.0)
}

// They're apart if there's a gap between them across the page, down it, or square to the line.
fn Line.crosses(self, box: Box) -> Bool {
  (x, y) = @middle()
  (across, down) = (box.x + box.width / 2.0 - x, box.y + box.height / 2.0 - y)
  (dx, dy) = (@x2 - @x1, @y2 - @y1)
  2.0 * across.abs() < box.width + dx.abs()
    and 2.0 * down.abs() < box.height + dy.abs()
    and 2.0 * (across * dy - down * dx).abs() < box.width * dy.abs() + box.height * dx.abs()
}

fn Marker.box(self) -> Box {
  size = 2.0 * @radius
  Box { x: @x - @radius, y: @y - @radius, width: size, height: size }
}

// To the right, to the left, above and below, in order of preference.
fn Marker.choices(self) -> List<Box> {
  width = @font.width(@name) + 6.0
  height = @font.size() + 4.0
  var offsets: List<(F64, F64)> = [
    (@radius, -height / 2.0),
    (-@radius - width, -height / 2.0),
    (-width / 2.0, -@radius - height),
    (-width / 2.0, @radius),
  ]

  // A slanting line may cross all of those, but it leaves two of the corners clear.
  if @is_on_line {
    for dx in [@radius, -@radius - width] { offsets += [(dx, -height), (dx, 0.0)] }
  }

  offsets.map(((dx, dy)) => Box { x: @x + dx, y: @y + dy, width, height })
}

// A name that crosses a line counts as covering this much, which is half a marker.
const crossing_area = 2.0 * marker_radius * marker_radius

// Returns a box for each marker's name. If none is clear, it takes the one that's covered least.
// A name may stick out of the frame, but never to the right of `limit_x`.
pub fn place(markers: [Marker], lines: [Line], frame: Box, limit_x: F64) -> List<Box> {
  var taken = markers.map(marker => marker.box())
  for marker in markers {
    best = marker.choices().filter(box => box.x + box.width <= limit_x).min_by(box => {
      outside = box.width * box.height - box.overlap(frame)
      crossed = crossing_area * F64(lines.count(line => line.crosses(box)))
      (outside + crossed + taken.sum(other => box.overlap(other))).round()
    }) else panic("a name can always go to its marker's left")

    taken.push(best)
  }

  taken.split_off(markers.size)
}

test "a name moves away from its neighbors and from the map's edge" {
  markers = [
    Marker { name: "Alone", x: 100.0, y: 50.0 },
    Marker { name: "Crowded", x: 200.0, y: 200.0 },
    Marker { name: "Neighbor", x: 230.0, y: 200.0 },
    Marker { name: "Edge", x: 395.0, y: 100.0 },
  ]
  boxes = place(markers, [], Box { x: 0.0, y: 0.0, width: 400.0, height: 300.0 }, 999.0)
  expect List.filled_by(4, i => boxes[i].x > markers[i].x) == [true, false, true, false]
}

test "a name keeps off a line at any angle, whether it's the line's own or a neighbor's" {
  angle = F64(5 * each(0..72)).to_radians()
  (dx, dy) = (150.0 * angle.cos(), 150.0 * angle.sin())
  line = Line { x1: 200.0 - dx, y1: 200.0 - dy, x2: 200.0 + dx, y2: 200.0 + dy }
  marker = each(
    Marker { name: "South rift", x: 200.0, y: 200.0, is_on_line: true },
    Marker { name: "Neighbor", x: 200.0 - dy / 5.0, y: 200.0 + dx / 5.0 },
  )
  box = place([marker], [line], Box { x: 0.0, y: 0.0, width: 400.0, height: 400.0 }, 999.0)[0]
  for step in -100..=100 {
    (x, y) = (200.0 + dx * F64(step) / 100.0, 200.0 + dy * F64(step) / 100.0)
    expect not (box.x < x < box.x + box.width and box.y < y < box.y + box.height)
  }
}

test "however crowded the edge is, no name passes the limit" {
  markers = List.filled(6, Marker { name: "W".repeat(each(5, 30, 200)), x: 395.0, y: 100.0 })
  boxes = place(markers, [], Box { x: 0.0, y: 0.0, width: 400.0, height: 300.0 }, 440.0)
  expect boxes.all(box => box.x + box.width <= 440.0)
}
