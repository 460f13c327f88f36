// What makes the picture a page of a book.
import json { Json }

// The page calls the caption "a line of the story".
pub data Finishing is Json {
  caption: Text = "Every morning, the sun got out her sewing.",
  has_shadows: Bool = true,
}
