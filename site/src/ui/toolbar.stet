import icons { Icon }
import ./changes
import ./desk
import ./history
import ./open_button { OpenButton }
import ./save_menu { SaveMenu }

pub view Toolbar(on.print_album) {
  live unlocked = desk.book.class.pupils.size - desk.book.class.locked_count()

  <div class="toolbar">
    <button
      class="icon ghost"
      aria-label="Undo"
      data-tip="Undo"
      disabled={not history.can_undo}
      on.click={desk.undo_change()}
    >
      <Icon name={icons.undo_2}/>
    </button>
    <button
      class="icon ghost"
      aria-label="Redo"
      data-tip="Redo"
      disabled={not history.can_redo}
      on.click={desk.redo_change()}
    >
      <Icon name={icons.redo_2}/>
    </button>
    <OpenButton/>
    <SaveMenu on.print_album={on.print_album()}/>
    <button class="primary" disabled={@unlocked == 0} on.click={changes.reroll_unlocked()}>
      <Icon name={icons.dices}/>
      if @unlocked == 0 {
        "Everyone is locked"
      } else if @unlocked == desk.book.class.pupils.size {
        "Reroll everyone"
      } else {
        "Reroll {@unlocked} unlocked"
      }
    </button>
  </div>
}
