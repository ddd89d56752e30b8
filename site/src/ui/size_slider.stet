// Each size is worked out from where the slider began, so sliding back brings the same people back.
import ../rules/class { Class, ClassSize }
import ./changes { new_luck }
import ./desk
import ./lost_ties

// How things stood when the slider began to move.
data Start { class: Class, luck: u32 }

var start: Start? = none

// The revision of the book that the slider last left. At any other, it begins afresh.
var left_at: Int? = none

// The lost ties are only counted here. The panel reports them once she lets go.
pub fn slide_to(size: ClassSize) {
  desk.catch_up()
  if @left_at != desk.revision { @start = Start { class: desk.book.class, luck: new_luck() } }
  from = @start else panic("the slider's first move set this")
  lost_ties.change_and_count(it => {
    it.class = from.class
    it.class.resize(size, from.luck)
  }, kind: :size)

  @left_at = desk.revision
}
