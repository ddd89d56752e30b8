import widgets/tooltips
import ./ui/class_panel { ClassPanel }
import ./ui/toolbar { Toolbar }
import ./ui/desk
import ./ui/mount { Mount }
import ./ui/timeline { Timeline }

view Page() {
  <div class="desk light">
    <header><h1>"The Class Photograph"</h1><Toolbar/></header>
    <main>
      <Timeline/>
      <Mount book={desk.book} photograph={desk.photograph}/>
    </main>
    <aside><ClassPanel/></aside>
    <tooltips.Tooltips/>
  </div>
}
