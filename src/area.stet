// Rectangles of pixels.

// The right and bottom edges are outside the area. It's empty if either isn't past its opposite.
pub data Area { left: Int, top: Int, right: Int, bottom: Int }

pub fn Area.is_empty(self) -> Bool { @right <= @left or @bottom <= @top }

pub spec fn Area.has(self, x: Int, y: Int) -> Bool { @left <= x < @right and @top <= y < @bottom }

pub spec fn Area.is_within(self, other: Area) -> Bool {
  other.left <= @left and other.top <= @top and @right <= other.right and @bottom <= other.bottom
}

pub fn Area.intersection(self, other: Area) -> Area {
  Area {
    left: max(@left, other.left),
    top: max(@top, other.top),
    right: min(@right, other.right),
    bottom: min(@bottom, other.bottom),
  }
}

// Returns the smallest area that holds both.
pub fn Area.union(self, other: Area) -> Area {
  if other.is_empty() { return self }
  if @is_empty() { return other }
  Area {
    left: min(@left, other.left),
    top: min(@top, other.top),
    right: max(@right, other.right),
    bottom: max(@bottom, other.bottom),
  }
}
