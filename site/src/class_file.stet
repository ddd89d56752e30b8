// The file that she can keep a class in. It has the same form as the browser's save.
import json
import ./yearbook { Yearbook }

// A file far past these would freeze the page. A browser can't keep a class of this many bytes, and
// the school's field stops at 40 characters.
pub const largest_file = 16_000_000
const longest_school = 1000

pub fn write(book: Yearbook) -> Text {
  claim if book.school.char_count() <= longest_school { read(result) == book }

  json.encode(book)
}

// Returns none if the text isn't a whole class, or breaks a rule of one of its types.
pub fn read(text: Str) -> Yearbook? {
  // `try_decode` is smaller, but it hangs on deep nesting, and drops fields that it doesn't know.
  book = json.decode_saved<Yearbook>(text) catch _ { return none }
  if book.school.char_count() <= longest_school { book } else { none }
}

// Whatever class it replaces, a file brings back the one that was saved.
pub proof fn keeps_the_class(saved: Yearbook, present: Yearbook) {
  require saved.school.char_count() <= longest_school

  spec opened = present.replaced_by(read(write(saved)) else present)
  claim opened.class.is_same_as(saved.class)
  claim opened.school == saved.school and opened.first_year == saved.first_year

  // A photograph is made from these, the ties and the age alone.
  claim opened.class.pupils.map(it => it.nature) == saved.class.pupils.map(it => it.nature)
}
