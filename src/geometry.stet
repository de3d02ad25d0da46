// Points and rectangles, in the font's units. As in SVG, y grows downward.

pub data Point { x: Int, y: Int }

// The distance along the axes, which is how letters travel.
pub fn Point.distance(self, other: Point) -> Int { (other.x - @x).abs() + (other.y - @y).abs() }

pub fn Point.placed(self, at: Point) -> Point { Point { x: @x + at.x, y: @y + at.y } }

pub data Rect { left: Int, top: Int, right: Int, bottom: Int }

// Returns the smallest rectangle that holds all the points, or none if there aren't any.
pub fn Rect.around(points: [Point]) -> Rect? {
  xs = points.map(point => point.x)
  ys = points.map(point => point.y)
  Rect { left: try xs.min(), top: try ys.min(), right: try xs.max(), bottom: try ys.max() }
}

pub spec fn Rect.has_area(self) -> Bool { @left < @right and @top < @bottom }

pub fn Rect.is_empty(self) -> Bool { @right <= @left or @bottom <= @top }

pub fn Rect.is_apart_from(self, other: Rect) -> Bool {
  @right <= other.left or other.right <= @left or @bottom <= other.top or other.bottom <= @top
}

pub fn Rect.width(self) -> Int { @right - @left }

pub fn Rect.height(self) -> Int { @bottom - @top }

pub fn Rect.grown(self, margin: Int) -> Rect {
  Rect {
    left: @left - margin,
    top: @top - margin,
    right: @right + margin,
    bottom: @bottom + margin,
  }
}

pub fn Rect.placed(self, at: Point) -> Rect {
  Rect { left: @left + at.x, top: @top + at.y, right: @right + at.x, bottom: @bottom + at.y }
}

pub fn Rect.joined(self, other: Rect) -> Rect {
  Rect {
    left: min(@left, other.left),
    top: min(@top, other.top),
    right: max(@right, other.right),
    bottom: max(@bottom, other.bottom),
  }
}

// A rectangle that moves in a straight line, at a steady speed, for one tick.
pub data Sweep { from: Rect, to: Rect }

// True if one stays on the same side of the other. Being apart at both ends wouldn't be enough,
// since they could have passed through each other.
pub fn stay_apart(a: Sweep, b: Sweep) -> Bool {
  claim if result {
    every part: Int, whole: Int {
      if 0 <= part <= whole { not overlap_at(a, b, part, whole) }
    }
  }

  (a.from.right <= b.from.left and a.to.right <= b.to.left)
    or (b.from.right <= a.from.left and b.to.right <= a.to.left)
    or (a.from.bottom <= b.from.top and a.to.bottom <= b.to.top)
    or (b.from.bottom <= a.from.top and b.to.bottom <= a.to.top)
}

// Whether the rectangles overlap when part/whole of the tick has passed.
pub spec fn overlap_at(a: Sweep, b: Sweep, part: Int, whole: Int) -> Bool {
  blend(a.from.left, a.to.left, part, whole) < blend(b.from.right, b.to.right, part, whole)
    and blend(b.from.left, b.to.left, part, whole) < blend(a.from.right, a.to.right, part, whole)
    and blend(a.from.top, a.to.top, part, whole) < blend(b.from.bottom, b.to.bottom, part, whole)
    and blend(b.from.top, b.to.top, part, whole) < blend(a.from.bottom, a.to.bottom, part, whole)
}

// The value that's part/whole of the way along, multiplied by `whole` to keep it exact.
spec fn blend(from: Int, to: Int, part: Int, whole: Int) -> Int {
  from * (whole - part) + to * part
}
