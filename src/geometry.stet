// Points and rectangles, in the font's units. As in SVG, y grows downward.

pub data Point { x: Int, y: Int }

pub data Rect { left: Int, top: Int, right: Int, bottom: Int }

// Returns the smallest rectangle that holds all the points, or none if there aren't any.
pub fn Rect.around(points: [Point]) -> Rect? {
  xs = points.map(point => point.x)
  ys = points.map(point => point.y)
  Rect { left: try xs.min(), top: try ys.min(), right: try xs.max(), bottom: try ys.max() }
}

pub fn Rect.width(self) -> Int { @right - @left }

pub fn Rect.height(self) -> Int { @bottom - @top }

pub fn Rect.grown(self, margin: Int) -> Rect {
  Rect {
    left: @left - margin,
    top: @top - margin,
    right: @right + margin,
    bottom: @bottom + margin,
  }
}
