// The file that she can keep a class in. It has the same form as the browser's save.
import json
import ./yearbook { Yearbook }

pub fn write(book: Yearbook) -> Text {
  claim read(result) == book

  json.encode(book)
}

// Returns none if the text isn't a whole class, or breaks a rule of one of its types.
pub fn read(text: Str) -> Yearbook? { json.try_decode<Yearbook>(text) }

// Whatever class it replaces, a file brings back the one that was saved.
pub proof fn keeps_the_class(saved: Yearbook, present: Yearbook) {
  spec opened = present.replaced_by(read(write(saved)) else present)
  claim opened.class.is_same_as(saved.class)
  claim opened.school == saved.school and opened.first_year == saved.first_year

  // A photograph is made from these and the age alone.
  claim opened.class.pupils.map(it => it.nature) == saved.class.pupils.map(it => it.nature)
}
