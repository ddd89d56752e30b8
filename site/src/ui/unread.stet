// Saves that couldn't be read. They're listed in the browser, so that only she can end the notice.
import json { Json }
import storage

// A bad save stays in place until the next change, so one that's dismissed may be met again.
data Unread { offered: List<Text> = [], dismissed: Text? = none }
Unread is Json

// Before there was a notice, a bad save was put here without a word.
var at_first = Unread {
  offered: if Storage.get(:local, "yearbook.unread") is some(text) { [text] } else { [] },
}

live unread = storage.slot("unread_saves", @at_first, shows_notice: false)

// The text of the browser's save, while that can't be read.
var bad_save: Text? = none

pub fn report(found: Text?) {
  @bad_save = found
  @unread.read_again()
  if found == @unread.value.dismissed { return }
  @unread.change(it => {
    it.dismissed = none
    if found is some(text) and not it.offered.has(text) { it.offered.push(text) }
  })
}

fn dismiss() { @unread.set(Unread { dismissed: @bad_save }) }

fn download() {
  for text in @unread.value.offered {
    Files.download(Files.from_bytes("unread-class.txt", "text/plain", text))
  }
}

pub view UnreadNotice() {
  if not @unread.value.offered.is_empty() {
    <div class="unread" role="alert">
      <p>"Your saved class couldn't be read, so the page went back to the first class."</p>
      <button on.click={download()}>"Download what was saved"</button>
      <button class="ghost" on.click={dismiss()}>"Dismiss"</button>
    </div>
  }
}
