import widgets/tooltips
import ./remarks { seating_notes }
import ./ui/class_panel { ClassPanel }
import ./ui/desk
import ./ui/mount { Mount }
import ./ui/pupil_panel { PupilPanel }
import ./ui/spotlight
import ./ui/timeline { Timeline }
import ./ui/toolbar { Toolbar }

view Page() {
  <div class="desk light">
    <header><h1>"The Class Photograph"</h1><Toolbar/></header>
    <main>
      <Timeline/>
      <Mount book={desk.book} photograph={desk.photograph}/>
      <p class="remarks">{seating_notes(desk.photograph, desk.book.class.pupils).join(" ")}</p>
    </main>
    <aside>
      if spotlight.chosen is some(pupil) {
        <PupilPanel key={pupil.id} pupil={pupil}/>
      } else {
        <ClassPanel/>
      }
    </aside>
    <tooltips.Tooltips/>
  </div>
}
