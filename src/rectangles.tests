// Rectangles of pixels, for tests that put dirt or detail in a known place.

pub data Rectangle { left: Int, top: Int, width: Int, height: Int }

pub fn square(left: Int, top: Int, size: Int) -> Rectangle {
  Rectangle { left, top, width: size, height: size }
}

// `right` and `bottom` are just outside it.
pub fn between(left: Int, top: Int, right: Int, bottom: Int) -> Rectangle {
  Rectangle { left, top, width: right - left, height: bottom - top }
}

pub fn Rectangle.has(self, x: Int, y: Int) -> Bool {
  0 <= x - @left < @width and 0 <= y - @top < @height
}

pub fn any_has(rectangles: [Rectangle], x: Int, y: Int) -> Bool {
  rectangles.any(rectangle => rectangle.has(x, y))
}

// The same as `has`, but with the corners rounded off.
pub fn Rectangle.has_rounded(self, x: Int, y: Int, radius: Int) -> Bool {
  center_x = x.clamp(@left + radius, @left + @width - 1 - radius)
  center_y = y.clamp(@top + radius, @top + @height - 1 - radius)
  (x - center_x).pow(2) + (y - center_y).pow(2) <= radius.pow(2)
}

pub fn Rectangle.grown(self, margin: Int) -> Rectangle {
  between(@left - margin, @top - margin, @left + @width + margin, @top + @height + margin)
}

pub fn Rectangle.area(self) -> Int { @width * @height }
