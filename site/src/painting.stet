// The illustrator's own artwork. It's called a painting here, since `artwork` draws the picture.
import json { Json }

pub const max_side = 8000
pub const max_aspect = 3

pub type Side = Int where 1 <= it <= max_side

// A picture holds just this much of it. `name` says where its bytes are, and the sides are in
// pixels, once it has been turned as its camera recorded.
pub data Painting is Json { name: Text, width: Side, height: Side }
  where width <= max_aspect * height and height <= max_aspect * width
