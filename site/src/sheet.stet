// The sheet that the picture is drawn on, and places on it.
//
// A unit is about a quarter of a pixel. That's fine enough to keep every place in whole numbers, so
// the rules about overlap and shade are exact, and owe nothing to rounding.
import json { Json }

pub const width = 4800
pub const height = 3000

// This leaves room for whatever hangs over the sheet's edges.
const farthest = 6000

pub type Coordinate = Int where -farthest <= it <= farthest

// As in SVG, y grows downward, so angles run clockwise.
pub data Point is Json { x: Coordinate, y: Coordinate }

pub fn Point.new(x: Coordinate, y: Coordinate) -> Point { Point { x, y } }

pub fn Point.squared_distance(self, other: Point) -> Int {
  (@x - other.x) * (@x - other.x) + (@y - other.y) * (@y - other.y)
}

// The sun and the middle of each puff stay on the sheet, and above the hills if those are there.
pub const margin = 100
pub const horizon = 2350

// What's behind the clouds, and how far down it lets the sky go.
pub table Scenery | lowest: Int {
  hills           | horizon
  artwork         | height - margin
}

pub fn Point.is_in_sky(self, scenery: Scenery) -> Bool {
  margin <= @x <= width - margin and margin <= @y <= scenery.lowest
}

pub fn nearest_in_sky(x: Int, y: Int, scenery: Scenery) -> Point {
  claim result.is_in_sky(scenery)

  Point(x.clamp(margin, width - margin), y.clamp(margin, scenery.lowest))
}
