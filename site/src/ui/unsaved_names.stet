// Names that she has typed and not saved. Each outlasts its card, since she may have to go to a
// classmate's to free it.
import ../rules/pupil { Pupil }
import ./changes
import ./desk

data Draft { saved: Text, typed: Text } where saved != typed

// These are by the pupil's id.
var drafts = Map<Int, Draft>()

pub fn of(id: Int) -> Text? { @drafts.get(id)?.typed }

pub fn set(pupil: Pupil, typed: Str) {
  if typed == pupil.name {
    drop(pupil.id)
  } else {
    @drafts[pupil.id] = Draft { saved: pupil.name, typed }
  }

  changes.begin_name(pupil.id)
}

// A name that's refused stays as it is, and the card is already saying why.
pub fn save(id: Int) {
  typed = of(id) else return
  changes.rename(id, typed) catch _ { return }
  drop(id)
}

pub fn drop(id: Int) { _ = @drafts.swap_remove(id) }

// A reroll, an Undo or another tab can change the saved name, or take its owner away.
task forget_outdated {
  restart on desk.book

  pupils = desk.book.class.pupils
  @drafts.retain((id, draft) => pupils.any(pupil => pupil.id == id and pupil.name == draft.saved))
}
