// Where a group's duties and arrows are drawn. They go clockwise, down a column on the right and up
// one on the left, so that each has a row to itself for its title however many there are.

pub const width = 160.0
pub const row_height = 84.0  // map_screen.css gives each title the same height.
pub const radius = 17.0

pub data Point { x: F64, y: F64 }

pub fn on_right(count: Int) -> Int { count.ceil_div(2) }
pub fn height(count: Int) -> F64 { F64(on_right(count)) * row_height }

pub fn place(index: Int, count: Int) -> Point {
  (right, inset) = (on_right(count), radius + 3.0)
  if index < right {
    return Point { x: width - inset, y: (F64(index) + 0.5) * row_height }
  }

  // The left column may have one fewer, and is then centered.
  bottom = (height(count) + F64(count - right) * row_height) / 2.0
  Point { x: inset, y: bottom - (F64(index - right) + 0.5) * row_height }
}

// An SVG path from one duty's edge to another's, with its head.
pub fn arrow(from: Point, to: Point) -> Text {
  (first, second) = bends(from, to)
  (start, tip) = (from.toward(first, radius + 3.0), to.toward(second, radius + 4.0))
  neck = tip.toward(second, 8.0)
  shaft = "M{start.text()} C{first.text()} {second.text()} {tip.text()}"
  "{shaft} M{neck.beside(tip, 4.5).text()} L{tip.text()} L{neck.beside(tip, -4.5).text()}"
}

// An arrow bows to its own left, so that two which go opposite ways don't lie on each other. One
// that passes other duties runs down the middle to clear them, and keeps to its left there too.
fn bends(from: Point, to: Point) -> (Point, Point) {
  if (from.y - to.y).abs() <= row_height * 1.5 {
    bend = Point { x: (from.x + to.x) / 2.0, y: (from.y + to.y) / 2.0 }.beside(to, 10.0)
    return (bend, bend)
  }

  down = if to.y > from.y { 1.0 } else { -1.0 }
  x = width / 2.0 + down * 14.0
  (Point { x, y: from.y + down * 25.0 }, Point { x, y: to.y - down * 25.0 })
}

fn Point.toward(self, other: Point, distance: F64) -> Point {
  (dx, dy) = (other.x - @x, other.y - @y)
  share = distance / (dx * dx + dy * dy).sqrt()
  Point { x: @x + dx * share, y: @y + dy * share }
}

// The point at this distance to the left of someone who stands here and faces `other`.
fn Point.beside(self, other: Point, distance: F64) -> Point {
  @toward(Point { x: @x + other.y - @y, y: @y - other.x + @x }, distance)
}

fn Point.text(self) -> Text { "{@x.to_fixed(1)} {@y.to_fixed(1)}" }

test "three duties make a triangle, level with their titles" {
  expect height(3) == 168.0
  expect [0, 1, 2].map(index => place(index, 3))
    == [Point { x: 140.0, y: 42.0 }, Point { x: 140.0, y: 126.0 }, Point { x: 20.0, y: 84.0 }]
}

test "an arrow starts at its offer, and its head is at the duty that's named" {
  path = arrow(place(1, 2), place(0, 2))
  expect path.starts_with("M39.7 38.7 C80.0 32.0 80.0 32.0 119.3 38.5 M")
  expect path.contains(" L119.3 38.5 L")
}
