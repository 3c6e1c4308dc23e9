// The places that a tag could have around an area, touching it.
import ./area { Area }

// A place's top left corner.
pub type Corner = (Int, Int)

// Those places' corners run round a rectangle with these sides.
pub data Rim { left: Int, top: Int, right: Int, bottom: Int }

// The width and height are the tag's.
pub fn Rim.around(area: Area, width: Int, height: Int) -> Rim {
  Rim { left: area.x - width, top: area.y - height, right: area.right(), bottom: area.bottom() }
}

fn Rim.middle(self) -> Corner { ((@left + @right) / 2, (@top + @bottom) / 2) }

// The middle of the left side comes first, then those of the other sides, and then the corners that
// are each step farther along them.
pub fn Rim.in_steps(self, step: Int) -> List<Corner> {
  (x, y) = @middle()
  var corners: List<Corner> = [(@left, y), (@right, y), (x, @top), (x, @bottom)]
  var along = step
  while along <= y - @top {
    for slide in [-along, along] {
      corners.extend([
        (@left, y + slide),
        (@right, y + slide),
        (x + slide, @top),
        (x + slide, @bottom),
      ])
    }

    along += step
  }

  corners
}

// Each runs from the middle of a side to one of its ends.
pub fn Rim.half_sides(self) -> List<(Corner, Corner)> {
  (x, y) = @middle()
  ends = [(@left, @top), (@left, @bottom), (@right, @top), (@right, @bottom)]
  ends.flat_map(end => [((end.0, y), end), ((x, end.1), end)])
}

// How far a corner is from the middle of its side.
pub fn Rim.slide_of(self, corner: Corner) -> Int {
  (x, y) = @middle()
  min((corner.0 - x).abs(), (corner.1 - y).abs())
}
