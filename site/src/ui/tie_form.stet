// Adds a tie to a pupil, or changes the one that `was` there.
import ../life/years { Age, oldest }
import ../rules/pupil { Pupil }
import ../rules/ties { Kind, Tie }
import ../tie_words { no_classmate, not_an_age, reason_for }
import ./age
import ./changes
import ./desk

pub view TieForm(pupil: Pupil, was: Tie?, on.close) {
  var kind = was?.kind else Kind.best_friends
  var classmate = was.map(tie => "{tie.other_than(pupil.id)}") else ""
  var from = "{was?.from else age.showing}"
  var to = "{was?.to else oldest}"
  var complaint: Text? = none

  // Returns why the tie was refused, if it was.
  fn save() -> Text? {
    other = @classmate.to_int() else return no_classmate
    first_age = age_in(@from) else return not_an_age
    last_age = age_in(@to) else return not_an_age

    // The two keep their order, so that saving a tie as it was is no step for Undo.
    (first, second) = if was?.second == pupil.id { (other, pupil.id) } else { (pupil.id, other) }
    wanted = Tie { kind: @kind, first, second, from: first_age, to: last_age }
    changes.save_tie(was, wanted) catch refusal {
      return reason_for(refusal, desk.book.class, wanted)
    }

    on.close()
    none
  }

  // On a phone the card is short, and the reason can push the buttons off its foot.
  action submit() {
    restart if running

    @complaint = save()
    if @complaint is none { return }
    await next_draw()
    Window.scroll_into_view("tie-foot")
  }

  // Escape would otherwise close the whole card.
  fn cancel(key: KeyEvent) {
    key.stop_propagation()
    on.close()
  }

  <form
    aria-label={if was is none { "New tie" } else { "Change the tie" }}
    on.submit={submit()}
    on.input={@complaint = none}
    on.keydown.escape={cancel(event)}
  >
    <label>
      "Tie"
      <select autofocus value={edit @kind}>
        for choice in Kind.all { <option value={choice.name}>{choice.label}</option> }
      </select>
    </label>
    <label>
      "Classmate"
      <select value={edit @classmate}>
        <option value="">"Choose…"</option>
        for other in desk.book.class.pupils.sorted_by(it => it.name.lower_ascii()) {
          if other.id != pupil.id { <option value="{other.id}">{other.name}</option> }
        }
      </select>
    </label>
    <label>"From age" <input inputmode="numeric" value={edit @from}/></label>
    <label>"To age" <input inputmode="numeric" value={edit @to}/></label>
    <div id="tie-foot" class="foot">
      if @complaint is some(complaint) { <p class="danger" role="alert">{complaint}</p> }
      <button class="primary">
        if was is none { "Add the tie" } else { "Save the tie" }
      </button>
      <button type="button" on.click={on.close()}>"Cancel"</button>
    </div>
  </form>
}

fn age_in(text: Str) -> Age? { Age.of(try text.trim().to_int()) }
