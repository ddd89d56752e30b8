// Whom she has picked out. People are known here by their ids.
import ../life/years { Age }
import ./desk

var chosen_id: Int? = none

pub var pointed_at: Int? = none

// This is none, too, once they've left the class.
pub live chosen = desk.book.class.pupils.first_where(pupil => pupil.id == @chosen_id)

pub fn is_chosen(id: Int) -> Bool { @chosen_id == id }

// Returns whoever is tied to the chosen pupil at that age.
pub fn tied_at(age: Age) -> List<Int> {
  id = @chosen_id else return []
  desk.book.class.ties_of(id).filter(tie => tie.holds_at(age)).map(tie => tie.other_than(id))
}

// Their card opens at its top, however far down the last one she had read.
pub fn choose(id: Int) {
  @chosen_id = id
  Window.scroll("side", 0, 0)
}

pub fn clear() { @chosen_id = none }

pub fn point_at(id: Int?) { @pointed_at = id }

fn if_in_class(id: Int?) -> Int? {
  if desk.book.class.pupils.any(pupil => pupil.id == id) { id } else { none }
}

// After an Undo, the id of somebody who has left goes to the next newcomer.
task forget_leavers {
  restart on desk.book

  @chosen_id = if_in_class(@chosen_id)
  @pointed_at = if_in_class(@pointed_at)
}
