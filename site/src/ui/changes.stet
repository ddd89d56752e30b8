// What each control does to the yearbook. The size has more to it, and is in size_slider.stet.
import ../rules/class { Intake }
import ../rules/ranges { Feature, Span }
import ../rules/ties { Tie }
import ../yearbook { Year, Yearbook }
import ./desk
import ./history
import ./lost_ties
import ./typing { edit_between }

pub fn new_luck() -> u32 { u32(Random.below(1 << 32)) }

// Makes a change in which pupils may be replaced, and says how many ties went with them.
fn replace_pupils(make_change: fn(edit Yearbook)) {
  lost_ties.change_and_count(make_change)
  lost_ties.report()
}

pub fn reroll(id: Int) {
  luck = new_luck()
  replace_pupils(it => it.class.reroll([id], luck))
}

pub fn reroll_unlocked() {
  luck = new_luck()
  replace_pupils(it => it.class.reroll(it.class.pupils.map(pupil => pupil.id), luck))
}

pub fn set_intake(intake: Intake) {
  luck = new_luck()
  replace_pupils(it => it.class.set_intake(intake, luck))
}

pub fn set_range(feature: Feature, span: Span) {
  desk.change(it => it.class.set_range(feature, span), kind: :range(feature))
}

pub fn set_school(name: Str) {
  desk.change(it => it.school = name, kind: :school(edit_between(desk.book.school, name)))
}

pub fn set_first_year(first: Year) { desk.change(it => it.first_year = first) }

pub fn set_locked(id: Int, is_locked: Bool) {
  desk.change(it => it.class.set_locked(id, is_locked))
}

// The first key locks them. If that waited until she left the field, a press on Lock would unlock.
pub fn begin_name(id: Int) {
  desk.change(it => it.class.set_locked(id, true), kind: :name(id))
}

// Fails if the class refuses the name.
pub fn rename(id: Int, name: Str) {
  desk.change(it => it.class.rename(id, name), kind: :name(id))
  history.hear(:entered_name)
}

pub fn set_notes(id: Int, notes: Str) {
  pupil = desk.book.class.pupils.first_where(it => it.id == id) else return
  made = edit_between(pupil.notes, notes)
  desk.change(it => it.class.set_notes(id, notes), kind: :notes(id, made))
}

// Adds the tie, in place of the one that `was` there if any. Fails if the class refuses it.
pub fn save_tie(was: Tie?, tie: Tie) {
  desk.change(it => if was is some(earlier) {
    it.class.change_tie(earlier, tie)
  } else {
    it.class.add_tie(tie)
  })
}

pub fn remove_tie(tie: Tie) { desk.change(it => it.class.remove_tie(tie)) }
