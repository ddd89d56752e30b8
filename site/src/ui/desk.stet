// The yearbook that's open. Every change to it comes through here, is saved at once, and can be
// undone.
import storage
import ../rules/pupil { Pupil }
import ../yearbook { Yearbook }
import ./history { Change }
import ./unread

const save_key = "yearbook"

live saved = storage.slot(save_key, Yearbook(), on.outside_change: hear_other_tab())

pub live book = @saved.value

// This goes up with each change, each press of Undo or Redo, and each save by another tab.
pub var revision = 0

// Undo would otherwise erase what another tab has done.
fn hear_other_tab() {
  history.forget()
  @revision += 1
}

// Word of another tab's save can come late. A change that began from the older book would erase it.
pub fn catch_up() {
  @saved.read_again()
  check_save()
}

fn check_save() {
  unread.report(if @saved.is_unreadable { Storage.get(:local, save_key) } else { none })
}

task watch_save {
  restart on @saved.is_unreadable

  check_save()
}

pub fn change<E>(make_change: fn(edit Yearbook) fails E, kind: Change = :single) {
  catch_up()
  var changed = copy @book
  make_change(edit changed)
  if changed == @book { return }
  history.record(kind, @book)
  @revision += 1
  @saved.set(changed)
}

pub fn undo_change() {
  catch_up()
  var earlier = copy @book
  if history.go_back(edit earlier) { @saved.set(earlier) }
  @revision += 1
}

pub fn redo_change() {
  catch_up()
  var later = copy @book
  if history.go_forward(edit later) { @saved.set(later) }
  @revision += 1
}

// This includes anyone whom another tab has only just locked.
pub fn locked_now() -> List<Pupil> {
  catch_up()
  @book.class.pupils.filter(pupil => pupil.is_locked)
}

pub fn replace_book(opened: Yearbook) { change(it => it = it.replaced_by(opened)) }
