// The photograph that's showing.
import ../photograph { Photograph }
import ../rules/pairs { pairs_at }
import ./desk
import ./year

// Names, notes and locks aren't in these, so changing them doesn't take the photograph again.
pub live people = desk.book.class.pupils.map(pupil => pupil.nature)
live paired = pairs_at(desk.book.class, year.age)

pub live photograph = Photograph(@people, year.age, pairs: @paired)
