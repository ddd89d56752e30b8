import json
import test_tabs { BrowserTab, css, open_blank_tab }
import ../draw/ink { strokes }
import ../draw/portrait { Portrait }
import ../fixtures { first_class_with }
import ../life/years { Age }
import ../rules/ranges { Feature }
import ../rules/ties { Tie }
import ../yearbook { Yearbook }

// The names under the photograph, in the order in which they're printed.
pub fn names(tab: BrowserTab) -> List<Text> { tab.texts(css("figcaption .name")) }

pub fn lock(tab: BrowserTab, name: Str) {
  tab.click(name)
  tab.click("Lock")
  tab.click("Back to the class")
}

// Picks this from the Save menu, and returns what's in the file.
pub fn save(tab: BrowserTab, item: Str) -> Text {
  tab.click("Save")
  tab.click(item)
  file = tab.downloads().last() else panic("a file was saved")
  file.text()
}

pub fn saved_book(tab: BrowserTab) -> Yearbook {
  text = tab.stored(:local, "yearbook") else return Yearbook()
  json.try_decode<Yearbook>(text) else panic("what the page saves can be read")
}

// Opens the page in a browser that has this text as its save.
pub fn open_with_text(saved: Str) -> BrowserTab {
  tab = open_blank_tab()
  tab.store(:local, "yearbook", saved)
  tab.visit("/")
  tab
}

pub fn open_with(book: Yearbook) -> BrowserTab { open_with_text(json.encode(book)) }

// Returns the name of somebody in the first class, by their position on its register.
pub fn name_of(who: Int) -> Text { Yearbook().class.pupils[who].name }

// Returns the selector of that person in a photograph, for `css`.
pub fn person(name: Str) -> Text { ".person[data-tip=\"{name}\"]" }

// Returns the last mark in the portrait of somebody in the first class, which is on their face.
pub fn last_mark(who: Int, age: Age) -> Text? {
  portrait = Portrait(Yearbook().class.pupils[who].nature, age)
  strokes(portrait.upper_half).last()?.path
}

// Opens the first class, with these ties.
pub fn open_tied(ties: [Tie]) -> BrowserTab {
  open_with(Yearbook { class: first_class_with(ties) })
}

// Picks them in the caption, since a card may have the same name on it.
pub fn pick(tab: BrowserTab, name: Str) { tab.click(css("figcaption .name", text: name)) }

// The ties on the card that's open.
pub fn ties_shown(tab: BrowserTab) -> List<Text> { tab.texts(css(".tie p")) }

// Opens the page on a phone, in a browser that has never seen it.
pub fn open_phone() -> BrowserTab {
  tab = open_blank_tab()
  tab.add_touch_screen()
  tab.resize(390, 844)
  tab.visit("/")
  tab
}

// Scrolls the page until the target is `y` pixels down the window, or as near to that as it goes.
pub fn scroll_until(tab: BrowserTab, target: Str, y: F64) {
  tab.scroll_by(css("html"), 0.0, tab.bounding_box(target).y - y)
}

pub type Pointer = mouse | finger

// Presses a slider `x` pixels along it, goes to each of these offsets from there, and lets go.
pub fn drag(tab: BrowserTab, pointer: Pointer, slider: Str, x: F64, path: [(F64, F64)]) {
  start = tab.bounding_box(slider)
  if pointer == :finger {
    tab.finger_down(slider, x, 12.0)
  } else {
    tab.point_at(slider, x, 12.0)
    tab.pointer_down()
  }

  for (right, down) in path {
    // The slider moves as the page scrolls, and so does half of a range as its thumb does.
    now = tab.bounding_box(slider)
    (to_x, to_y) = (start.x - now.x + x + right, start.y - now.y + 12.0 + down)
    match pointer {
      :finger => tab.finger_move(slider, to_x, to_y)
      :mouse => tab.point_at(slider, to_x, to_y)
    }
  }

  if pointer == :finger { tab.finger_up() } else { tab.pointer_up() }
}

// The label of every thumb on the page.
pub fn sliders(tab: BrowserTab) -> List<Text> {
  var labels: List<Text> = ["Age", "Class size"]
  for feature in Feature.all {
    labels.extend(["{feature.label}, from", "{feature.label}, to"])
  }

  expect tab.count(css("input[type=range]")) == labels.size
  labels
}

// All of it is inside a window of this height.
pub fn is_in_view(tab: BrowserTab, target: Str, height: Int) -> Bool {
  box = tab.bounding_box(target)
  0.0 <= box.y and box.y + box.height <= F64(height)
}

// Returns how far along the slider a point is that's 110 pixels from the left of the screen.
pub fn at_110(tab: BrowserTab, slider: Str) -> F64 { 110.0 - tab.bounding_box(slider).x }

// Returns the saved name of whoever is first on the register.
pub fn first_name(tab: BrowserTab) -> Text { saved_book(tab).class.pupils[0].name }
