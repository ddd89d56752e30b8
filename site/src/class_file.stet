// The file that she can keep a class in. It has the same form as the browser's save.
import json
import ./yearbook { Yearbook }

pub fn write(book: Yearbook) -> Text {
  claim read(result) == book

  json.encode(book)
}

// Returns none if the text isn't a whole class, or breaks a rule of one of its types.
pub fn read(text: Str) -> Yearbook? { json.try_decode<Yearbook>(text) }
