import icons { Icon }
import ../life/story { story_of }
import ../life/years { Reunion, reunion_of }
import ../remarks { whereabouts }
import ../rules/pupil { Pupil }
import ./age
import ./bust { Bust }
import ./camera
import ./changes
import ./desk
import ./spotlight
import ./tie_list { TieList }
import ./unsaved_names

pub view PupilPanel(pupil: Pupil) {
  live story = story_of(pupil.plot())
  live who = desk.book.class.pupils.find_where(it => it.id == pupil.id)

  <section id="card" class="panel pupil" tabindex="-1" aria-label="About {pupil.name}">
    <button class="link back" on.click={spotlight.clear()}>
      <Icon name={icons.arrow_left}/>"Back to the class"
    </button>
    <NameField pupil={pupil}/>
    <div class="choices">
      <button
        class.primary={pupil.is_locked}
        data-tip="A locked face is never rerolled"
        data-tip-keys="L"
        on.click={changes.set_locked(pupil.id, not pupil.is_locked)}
      >
        if pupil.is_locked {
          <Icon name={icons.lock}/>"Unlock"
        } else {
          <Icon name={icons.lock_open}/>"Lock"
        }
      </button>
      <button
        data-tip="Put somebody new in this place"
        data-tip-keys="R"
        disabled={pupil.is_locked}
        on.click={changes.reroll(pupil.id)}
      >
        <Icon name={icons.dices}/>"Reroll"
      </button>
    </div>
    <TieList pupil={pupil}/>
    <Life pupil={pupil}/>
    <dl>
      if @who is some(who) {
        <dt>"Here"</dt>
        <dd>{whereabouts(camera.photograph, desk.book.class.pupils, who)}</dd>
      }
      <dt>"At seven"</dt><dd>{@story.at_seven}</dd>
      <dt>"Later"</dt><dd>{@story.later}</dd>
      <dt>"Secret"</dt><dd>{@story.secret}</dd>
    </dl>
    <textarea
      aria-label="Your notes"
      rows="2"
      placeholder="Your own notes. Writing one locks the face."
      value={pupil.notes}
      on.input={changes.set_notes(pupil.id, value)}
    ></textarea>
  </section>
}

view NameField(pupil: Pupil) {
  live unsaved = unsaved_names.of(pupil.id)
  live name: Text = @unsaved else pupil.name

  // This shows as she types. If it came when she left the field, it would move the button that she
  // was pressing.
  live refusal = desk.book.class.refusal_of(pupil.id, @name)

  // The browser sends no change unless she has typed since the last one.
  <input
    class="name"
    aria-label="Name"
    aria-invalid={@refusal is not none}
    spellcheck="false"
    value={@name}
    on.input={unsaved_names.set(pupil, value)}
    on.change={unsaved_names.save(pupil.id)}
    on.keydown.enter={unsaved_names.save(pupil.id)}
    on.blur={unsaved_names.save(pupil.id)}
  />
  if @unsaved is not none { <p class="unsaved" role="status">"This name isn't saved"</p> }
  if @refusal is some(refusal) { <p class="danger" role="alert">{refusal.reason}</p> }
}

// The same face at every reunion.
view Life(pupil: Pupil) {
  <div class="life">
    for reunion in Reunion.all {
      <button
        class="plain"
        aria-label="See {pupil.name} at {reunion.age}"
        aria-pressed={reunion == reunion_of(age.showing)}
        on.click={age.go_to(reunion.age)}
      >
        <Bust nature={pupil.nature} age={reunion.age}/>
        <span>"{reunion.age}"</span>
      </button>
    }
  </div>
}
