// What Undo goes back through. `ends_step` is the whole rule of where one step ends.
import extra/undo
import ../rules/ranges { Feature }
import ../yearbook { Yearbook }
import ./typing { Edit }

// The kinds of change, as far as Undo tells them apart. Adding text and erasing it are different
// kinds, so that Undo can bring back what was erased.
pub type Change =
  | single
  | size
  | range(Feature)
  | school(Edit)
  | name(id: Int)
  | notes(id: Int, edit_made: Edit)

pub type Event =
  | changed(Change)
  | left_field
  | entered_name
  // She has let go of a slider, or is taking hold of one afresh.
  | changed_grip

// A step is a run of changes of one `kind`. This says whether the event ends that run.
table ends_step(kind: Change, event: Event) -> Bool {
  :single                                | _              => true
  // Text that's typed over is gone at once, so that's always a step of its own.
  :school(:replaced)                     | _              => true
  :notes(_, :replaced)                   | _              => true
  _                                      | :changed(next) => next != kind
  _                                      | :entered_name  => true
  // Leaving a field can't end a drag, since the focus moves after a slider's first change.
  :size or :range(_)                     | :left_field    => false
  :size or :range(_)                     | :changed_grip  => true
  :school(_) or :name(_) or :notes(_, _) | :left_field    => true
  :school(_) or :name(_) or :notes(_, _) | :changed_grip  => false
}

var steps = undo.History<Yearbook>.new(max_steps: 200)

// The kind of the latest step, for as long as more changes can join it.
var open_step: Change? = none

pub live can_undo = @steps.can_undo()
pub live can_redo = @steps.can_redo()

pub fn hear(event: Event) {
  if @open_step is some(kind) and ends_step(kind, event) { @open_step = none }
}

// Takes note of a change, and of the book as it was `before`.
pub fn record(kind: Change, before: Yearbook) {
  hear(:changed(kind))
  if @open_step is none { @steps.record(before) }
  @open_step = kind
}

// Returns false, and leaves the book alone, if there's no step to take back.
pub fn go_back(edit book: Yearbook) -> Bool {
  @open_step = none
  @steps.undo(edit book)
}

pub fn go_forward(edit book: Yearbook) -> Bool {
  @open_step = none
  @steps.redo(edit book)
}

pub fn forget() {
  @open_step = none
  @steps.clear()
}
