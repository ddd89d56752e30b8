import ./ui/desk
import ./ui/mount { Mount }
import ./ui/timeline { Timeline }

view Page() {
  <div class="desk light">
    <header><h1>"The Class Photograph"</h1></header>
    <main>
      <Timeline/>
      <Mount book={desk.book} photograph={desk.photograph}/>
    </main>
    <aside></aside>
  </div>
}
