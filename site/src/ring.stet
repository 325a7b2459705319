// Where a group's duties and arrows are drawn. They go clockwise, down a column on the right and up
// one on the left, so that each has a row to itself for its title however many there are.

pub const width = 160.0
pub const row_height = 84.0  // map_screen.css gives each title the same height.
pub const radius = 17.0

pub data Point { x: F64, y: F64 }

pub fn on_right(count: Int) -> Int { count.ceil_div(2) }
pub fn height(count: Int) -> F64 { F64(on_right(count)) * row_height }

pub fn place(index: Int, count: Int) -> Point {
  (right, inset) = (on_right(count), radius + 3.0)
  if index < right {
    return Point { x: width - inset, y: (F64(index) + 0.5) * row_height }
  }

  // The left column may have one fewer, and is then centered.
  bottom = (height(count) + F64(count - right) * row_height) / 2.0
  Point { x: inset, y: bottom - (F64(index - right) + 0.5) * row_height }
}

// An SVG path from one duty's edge to another's, with its head.
pub fn arrow(from: Point, to: Point) -> Text {
  bend = bend_between(from, to)
  (start, tip) = (from.toward(bend, radius + 3.0), to.toward(bend, radius + 4.0))
  neck = tip.toward(bend, 8.0)
  "M{start.text()} Q{bend.text()} {tip.text()} M{neck.beside(tip, 4.5).text()} L{tip.text()} L{neck.beside(tip, -4.5).text()}"
}

// Each arrow bows to its own left, so that two which go opposite ways don't lie on each other. One
// that passes duties in its own column swings in to clear them.
fn bend_between(from: Point, to: Point) -> Point {
  passes_others = from.x == to.x and (from.y - to.y).abs() > row_height * 1.5
  x = if passes_others { width / 2.0 } else { (from.x + to.x) / 2.0 }
  middle = Point { x, y: (from.y + to.y) / 2.0 }
  middle.beside(Point { x: middle.x + to.x - from.x, y: middle.y + to.y - from.y }, 14.0)
}

fn Point.toward(self, other: Point, distance: F64) -> Point {
  (dx, dy) = (other.x - @x, other.y - @y)
  share = distance / (dx * dx + dy * dy).sqrt()
  Point { x: @x + dx * share, y: @y + dy * share }
}

// The point at this distance to the left of someone who stands here and faces `other`.
fn Point.beside(self, other: Point, distance: F64) -> Point {
  @toward(Point { x: @x + other.y - @y, y: @y - other.x + @x }, distance)
}

fn Point.text(self) -> Text { "{@x.to_fixed(1)} {@y.to_fixed(1)}" }

test "three duties make a triangle, level with their titles" {
  expect height(3) == 168.0
  expect [0, 1, 2].map(index => place(index, 3))
    == [Point { x: 140.0, y: 42.0 }, Point { x: 140.0, y: 126.0 }, Point { x: 20.0, y: 84.0 }]
}

test "an arrow starts at its offer, and its head is at the duty that's named" {
  expect arrow(place(1, 2), place(0, 2))
    == "M39.5 37.5 Q80.0 28.0 119.5 37.2 M112.8 31.0 L119.5 37.2 L110.7 39.8"
}
