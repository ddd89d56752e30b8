// Opens a class from its file.
import icons { Icon }
import uploads
import widgets/dialog
import widgets/toasts
import ../class_file
import ../rules/pupil { Pupil }
import ./desk

pub view OpenButton() {
  <uploads.FileButton
    class="ghost"
    data-tip="Open a class that you saved as a file"
    accept=".json,application/json"
    multiple={false}
    on.files={for file in value { open(file) }}
  >
    <Icon name={icons.folder_open}/>"Open"
  </uploads.FileButton>
}

action open(file: File) {
  queue if running

  if Files.size(file) > class_file.largest_file {
    return refuse(file, reason: "It's too large to be a class.")
  }

  text = await Files.read_text(file) else return refuse(file)
  opened = class_file.read(text) else return refuse(file)
  if await may_replace() { desk.replace_book(opened) }
}

fn refuse(file: File, reason: Str = "It's damaged, or isn't a class.") {
  toasts.show(
    "{Files.name(file)} couldn't be opened. {reason} Nothing has changed.",
    kind: :error,
    duration: 10s,
  )
}

// If another tab locks somebody while she's deciding, her yes didn't cover them, so she's asked
// again.
fn may_replace() -> Bool {
  var agreed = List<Pupil>()
  loop {
    locked = desk.locked_now()
    if locked.all(pupil => agreed.has(pupil)) { return true }
    detail = "{locked.size.with_noun("locked pupil", "locked pupils")} would be replaced."
    if not await dialog.confirm(
      "Open this file in place of your class?",
      detail: detail,
      accept: "Replace the class",
      is_destructive: true,
    ) {
      return false
    }

    agreed = locked
  }
}
