import widgets/dialog
import widgets/tabs
import widgets/toasts
import widgets/tooltips
import ./class_file
import ./ui/album { Album }
import ./ui/class_panel { ClassPanel }
import ./ui/desk
import ./ui/faces { Faces }
import ./ui/history
import ./ui/keys
import ./ui/one_photograph { OnePhotograph }
import ./ui/pupil_panel { PupilPanel }
import ./ui/spotlight
import ./ui/timeline { Timeline }
import ./ui/toolbar { Toolbar }
import ./ui/unread { UnreadNotice }

// A file that's refused never replaces her class, and nor does any file unasked if it has a lock.
claim before desk.replace_book(book) { class_file.read returned some(book) }
claim before desk.replace_book(_) { dialog.confirm returned true or desk.locked_now returned [] }

table Screen | label: Str {
  photograph | "Photograph"
  faces      | "Faces"
  album      | "Album"
}

var screen = Screen.photograph

action print_album() {
  skip if running

  @screen = :album
  await next_draw()
  Window.print()
}

view Page() {
  <div
    class="desk light"
    on.keydown={keys.press(event)}
    on.change={history.hear(:left_field)}
    on.focusin={history.hear(:left_field)}
  >
    <header>
      <h1>"The Class Photograph"</h1>
      <tabs.Tabs
        id="screens"
        aria-label="Screens"
        items={Screen.all}
        selected={@screen}
        on.select={@screen = value}
      >
        view label(it) { {it.label} }
      </tabs.Tabs>
      <Toolbar on.print_album={print_album()}/>
    </header>
    <main>
      <UnreadNotice/>
      <tabs.Panel id="screens">
        if @screen != :album { <Timeline/> }
        match @screen {
          :photograph => <OnePhotograph/>
          :faces => <Faces/>
          :album => <Album/>
        }
      </tabs.Panel>
    </main>
    if @screen != :album { <SidePanel/> }
    <tooltips.Tooltips/>
    <toasts.ToastList/>
    <dialog.ConfirmDialog/>
  </div>
}

view SidePanel() {
  <aside id="side">
    if spotlight.chosen is some(pupil) {
      <PupilPanel key={pupil.id} pupil={pupil}/>
    } else {
      <ClassPanel/>
    }
  </aside>
}
