// A rectangle on the canvas, in whole CSS pixels.

pub data Area { x: Int, y: Int, width: Int, height: Int }

pub fn Area.rounded(x: F64, y: F64, width: F64, height: F64) -> Area {
  Area {
    x: whole_pixels(x),
    y: whole_pixels(y),
    width: whole_pixels(width),
    height: whole_pixels(height),
  }
}

pub fn Area.right(self) -> Int { @x + @width }

pub fn Area.bottom(self) -> Int { @y + @height }

pub fn Area.middle(self) -> Area {
  Area { x: @x + @width / 2, y: @y + @height / 2, width: 1, height: 1 }
}

pub fn Area.grown(self, margin: Int) -> Area { @grown_by(margin, margin) }

pub fn Area.grown_by(self, across: Int, down: Int) -> Area {
  Area { x: @x - across, y: @y - down, width: @width + 2 * across, height: @height + 2 * down }
}

pub fn Area.overlaps(self, other: Area) -> Bool {
  @x < other.right() and other.x < @right() and @y < other.bottom() and other.y < @bottom()
}

pub fn Area.holds(self, x: F64, y: F64) -> Bool {
  F64(@x) <= x < F64(@right()) and F64(@y) <= y < F64(@bottom())
}

pub fn Area.encloses(self, other: Area) -> Bool {
  @x <= other.x and other.right() <= @right() and @y <= other.y and other.bottom() <= @bottom()
}

pub fn whole_pixels(pixels: F64) -> Int {
  pixels.round().to_int() else panic("a length isn't a number")
}
