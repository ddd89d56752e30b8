// Tells her how many ties have left with their pupils.
import widgets/toasts
import ../yearbook { Yearbook }
import ./desk
import ./history { Change }

// One drag of the size slider makes many changes, and sliding back returns some of the ties.
var unreported = 0

// Makes a change in which pupils may be replaced or leave.
pub fn change_and_count(make_change: fn(edit Yearbook), kind: Change = :single) {
  // Ties that another tab has added or removed aren't this change's doing.
  desk.catch_up()
  before = desk.book.class.ties.size
  desk.change(make_change, kind: kind)
  @unreported += before - desk.book.class.ties.size
}

pub fn report() {
  if @unreported > 0 {
    toasts.show("{@unreported.with_noun("tie was", "ties were")} removed.", duration: 10s)
  }

  @unreported = 0
}
