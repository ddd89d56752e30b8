// The yearbook that's open, and every change to it. Each is saved at once, and can be undone.
import storage
import widgets/toasts
import ../photograph { Photograph }
import ../rules/class { Class, ClassSize, Intake }
import ../rules/pairs { pairs_at }
import ../rules/pupil { Pupil }
import ../rules/ranges { Feature, Span }
import ../rules/ties { Tie }
import ../yearbook { Year, Yearbook }
import ./history { Change }
import ./typing { edit_between }
import ./unread
import ./year

// How things stood when the size slider began to move.
data Resizing { class: Class, luck: u32 }

const save_key = "yearbook"

// This goes up with each change, each press of Undo or Redo, and each save by another tab.
var revision = 0

var resizing: Resizing? = none

// The revision that the size slider last left. At any other, `resizing` is out of date.
var resized_at: Int? = none

// How many ties have left with their pupils, unreported. Sliding the size back returns some.
var ties_lost = 0

live saved = storage.slot(save_key, Yearbook(), on.outside_change: forget_history())

pub live book = @saved.value

// Names, notes and locks aren't in these, so changing them doesn't take the photograph again.
pub live people = @book.class.pupils.map(pupil => pupil.nature)
live paired = pairs_at(@book.class, year.age)

pub live photograph = Photograph(@people, year.age, pairs: @paired)

// Undo would otherwise erase what another tab has done.
fn forget_history() {
  history.forget()
  @revision += 1
}

// Word of another tab's save can come late. A change that began from the older book would erase it.
fn catch_up() {
  @saved.read_again()
  check_save()
}

fn check_save() {
  unread.report(if @saved.is_unreadable { Storage.get(:local, save_key) } else { none })
}

task watch_save {
  restart on @saved.is_unreadable

  check_save()
}

fn new_luck() -> u32 { u32(Random.below(1 << 32)) }

fn change<E>(make_change: fn(edit Yearbook) fails E, kind: Change = :single) {
  catch_up()
  var changed = copy @book
  make_change(edit changed)
  if changed == @book { return }
  history.record(kind, @book)
  @revision += 1
  @saved.set(changed)
}

pub fn report_lost_ties() {
  if @ties_lost > 0 {
    toasts.show("{@ties_lost.with_noun("tie was", "ties were")} removed.", duration: 10s)
  }

  @ties_lost = 0
}

// Makes a change in which pupils may be replaced or leave. A slider reports once she lets go.
fn change_pupils(make_change: fn(edit Yearbook), kind: Change = :single) {
  catch_up()
  ties_before = @book.class.ties.size
  change(make_change, kind: kind)
  @ties_lost += ties_before - @book.class.ties.size
  if kind == :single { report_lost_ties() }
}

pub fn undo_change() {
  catch_up()
  var earlier = copy @book
  if history.go_back(edit earlier) { @saved.set(earlier) }
  @revision += 1
}

pub fn redo_change() {
  catch_up()
  var later = copy @book
  if history.go_forward(edit later) { @saved.set(later) }
  @revision += 1
}

// This includes anyone whom another tab has only just locked.
pub fn locked_now() -> List<Pupil> {
  catch_up()
  @book.class.pupils.filter(pupil => pupil.is_locked)
}

pub fn replace_book(opened: Yearbook) { change(it => it = it.replaced_by(opened)) }

pub fn reroll_unlocked() {
  luck = new_luck()
  change_pupils(it => it.class.reroll(it.class.pupils.map(pupil => pupil.id), luck))
}

// Each size is worked out from where the slider began, so sliding back brings the same people back.
pub fn resize(size: ClassSize) {
  catch_up()
  if @resized_at != @revision {
    @resizing = Resizing { class: @book.class, luck: new_luck() }
  }

  start = @resizing else panic("the slider's first move set this")
  change_pupils(it => {
    it.class = start.class
    it.class.resize(size, start.luck)
  }, kind: :size)

  @resized_at = @revision
}

pub fn set_intake(intake: Intake) {
  luck = new_luck()
  change_pupils(it => it.class.set_intake(intake, luck))
}

pub fn set_range(feature: Feature, span: Span) {
  change(it => it.class.set_range(feature, span), kind: :range(feature))
}

pub fn set_school(name: Str) {
  change(it => it.school = name, kind: :school(edit_between(@book.school, name)))
}

pub fn set_first_year(first: Year) { change(it => it.first_year = first) }

pub fn reroll(id: Int) {
  luck = new_luck()
  change_pupils(it => it.class.reroll([id], luck))
}

pub fn set_locked(id: Int, is_locked: Bool) { change(it => it.class.set_locked(id, is_locked)) }

// The first key locks them. If that waited until she left the field, a press on Lock would unlock.
pub fn begin_name(id: Int) { change(it => it.class.set_locked(id, true), kind: :name(id)) }

// Fails if the class refuses the name.
pub fn rename(id: Int, name: Str) {
  change(it => it.class.rename(id, name), kind: :name(id))
  history.hear(:entered_name)
}

pub fn set_notes(id: Int, notes: Str) {
  pupil = @book.class.pupils.first_where(it => it.id == id) else return
  made = edit_between(pupil.notes, notes)
  change(it => it.class.set_notes(id, notes), kind: :notes(id, made))
}

// Adds the tie, in place of the one that `was` there if any. Fails if the class refuses it.
pub fn save_tie(was: Tie?, tie: Tie) {
  change(it => if was is some(earlier) {
    it.class.change_tie(earlier, tie)
  } else {
    it.class.add_tie(tie)
  })
}

pub fn remove_tie(tie: Tie) { change(it => it.class.remove_tie(tie)) }
