// A contact sheet, for going through the class one face at a time.
import icons { Icon }
import ../rules/pupil { Pupil }
import ./age
import ./bust { Bust }
import ./changes
import ./desk
import ./spotlight

pub view Faces() {
  <ul class="faces">
    for pupil in desk.book.class.pupils { <Snapshot pupil={pupil}/> }
  </ul>
}

view Snapshot(pupil: Pupil) {
  <li class.locked={pupil.is_locked}>
    <button
      class="plain portrait"
      aria-pressed={spotlight.is_chosen(pupil.id)}
      on.click={spotlight.choose(pupil.id)}
    >
      <Bust nature={pupil.nature} age={age.showing}/>
      <span>{pupil.name}</span>
    </button>
    <div>
      <button
        class="icon small ghost"
        aria-label="Lock {pupil.name}"
        aria-pressed={pupil.is_locked}
        data-tip={if pupil.is_locked { "Unlock" } else { "Lock" }}
        on.click={changes.set_locked(pupil.id, not pupil.is_locked)}
      >
        <Icon name={if pupil.is_locked { icons.lock } else { icons.lock_open }}/>
      </button>
      <button
        class="icon small ghost"
        aria-label="Reroll {pupil.name}"
        data-tip="Reroll"
        disabled={pupil.is_locked}
        on.click={changes.reroll(pupil.id)}
      >
        <Icon name={icons.dices}/>
      </button>
    </div>
  </li>
}
