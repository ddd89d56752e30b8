// Whom she has picked out. People are known here by their ids.
import ./desk

var chosen_id: Int? = none

pub var pointed_at: Int? = none

// This is none, too, once they've left the class.
pub live chosen = desk.book.class.pupils.first_where(pupil => pupil.id == @chosen_id)

pub fn is_chosen(id: Int) -> Bool { @chosen_id == id }

pub fn choose(id: Int) { @chosen_id = id }

pub fn clear() { @chosen_id = none }

pub fn point_at(id: Int?) { @pointed_at = id }

fn if_in_class(id: Int?) -> Int? {
  if desk.book.class.pupils.any(pupil => pupil.id == id) { id } else { none }
}

// After an Undo, the id of somebody who has left goes to the next newcomer.
task forget_leavers {
  restart on desk.book

  @chosen_id = if_in_class(@chosen_id)
  @pointed_at = if_in_class(@pointed_at)
}
