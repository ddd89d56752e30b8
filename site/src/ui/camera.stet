// The photograph that's showing.
import ../photograph { Photograph }
import ../rules/pairs { pairs_at }
import ./age
import ./desk

// Names, notes and locks aren't in these, so changing them doesn't take the photograph again.
pub live people = desk.book.class.pupils.map(pupil => pupil.nature)
live paired = pairs_at(desk.book.class, age.showing)

pub live photograph = Photograph(@people, age.showing, pairs: @paired)
