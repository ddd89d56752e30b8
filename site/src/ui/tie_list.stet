// The ties on a pupil's card.
import icons { Icon }
import ../rules/pupil { Pupil }
import ../rules/ties { Tie }
import ../tie_words { ages_of, tie_line }
import ./changes
import ./desk
import ./spotlight
import ./tie_form { TieForm }

type Editing = nothing | new_tie | tie(Tie)

var editing = Editing.nothing

task close_with_card {
  restart on spotlight.chosen?.id

  @editing = :nothing
}

pub fn begin_tie() { @editing = :new_tie }

fn finish() {
  @editing = :nothing
  Window.focus("add-tie")
}

pub view TieList(pupil: Pupil) {
  live own = desk.book.class.ties_of(pupil.id)

  <div class="ties" role="group" aria-label="Ties">
    <ul>
      for tie in @own key (tie.kind, tie.other_than(pupil.id), tie.from) {
        <li>
          if @editing == :tie(tie) {
            <TieForm pupil={pupil} was={tie} on.close={finish()}/>
          } else {
            <TieRow pupil={pupil} tie={tie}/>
          }
        </li>
      }
    </ul>
    if @editing == :new_tie {
      <TieForm pupil={pupil} was={none} on.close={finish()}/>
    } else {
      <button
        id="add-tie"
        class="add"
        data-tip="Best friends, rivals or married"
        data-tip-keys="T"
        on.click={begin_tie()}
      >
        <Icon name={icons.link}/>"Add a tie"
      </button>
    }
  </div>
}

view TieRow(pupil: Pupil, tie: Tie) {
  other = desk.book.class.pupil(tie.other_than(pupil.id))
  line = tie_line(desk.book.class, tie, pupil.id)

  <div class="tie">
    <p>
      "{tie.kind.toward} "
      <span>
        <button
          class="link"
          on.click={
            spotlight.choose(other.id)
            Window.focus("card")
          }
        >
          {other.name}
        </button>
        ","
      </span>
      " "
      <span>{ages_of(tie)}</span>
    </p>
    <button
      class="icon ghost"
      aria-label="Change: {line}"
      data-tip="Change"
      on.click={@editing = :tie(tie)}
    >
      <Icon name={icons.pencil}/>
    </button>
    <button
      class="icon ghost"
      aria-label="Remove: {line}"
      data-tip="Remove"
      on.click={
        changes.remove_tie(tie)
        finish()
      }
    >
      <Icon name={icons.x}/>
    </button>
  </div>
}
