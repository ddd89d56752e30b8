import test_tabs { BrowserTab, css, open_tab }
import ../fixtures { book_of_four, class_of_four, saved_class_of }
import ../rules/class { Class }
import ../yearbook { Yearbook }
import ./helpers { names, open_with, open_with_text }

with test_tabs

const notice = "Your saved class couldn't be read, so the page went back to the first class."

// Takes the notice's offer, and returns what's in each file.
fn rescue(tab: BrowserTab) -> List<Text> {
  earlier = tab.downloads().size
  tab.click("Download what was saved")
  tab.downloads()[earlier..].map(file => file.text())
}

test "a save that's cut short is offered back, even after a reroll, until she dismisses it" {
  good = json.encode(Yearbook { class: Class(6, 1) })
  cut = good[..good.size - 40]
  tab = open_with_text(cut)
  expect tab.is_visible(notice) and names(tab).size == 24 and names(tab)[3] == "Pearl Stroud"
  tab.click("Reroll everyone")
  expect rescue(tab) == [cut] and tab.is_visible(notice)
  tab.click("Dismiss")
  expect not tab.is_visible(notice)
  tab.reload()
  expect not tab.is_visible(notice)
}

test "a first visit has no notice, and nor has a save that can be read" {
  tab = open_tab("/")
  expect not tab.is_visible(notice) and tab.stored_keys(:local).is_empty()
  tab.type("Class size", "4")
  tab.reload()
  expect not tab.is_visible(notice) and names(tab).size == 4
}

test "whatever is wrong with a save, it comes back exactly as it was" {
  set_time_limit(120s)
  good = json.encode(Yearbook { class: class_of_four(), school: "Zoë's" })
  damaged = each(
    "",
    "null",
    " \u{feff}<é>\r\n\u{0}\n",
    good + "}",
    good.replace(`"id":1,`, `"id":0,`),
    good.replace("1954", "54"),
  )

  expect rescue(open_with_text(damaged)) == [damaged]
}

type Meanwhile =
  | nothing
  | change
  | undo
  | reload
  | change_and_reload
  | change_elsewhere
  | fill_storage

test "whatever she does meanwhile, the offer stands until she dismisses it, and no longer" {
  set_time_limit(120s)
  tab = open_with_text("damaged")
  meanwhile = each(Meanwhile.all)
  if meanwhile == :fill_storage { tab.set_storage_full(true) }
  if meanwhile is not :nothing | :reload {
    (if meanwhile == :change_elsewhere { open_tab("/") } else { tab }).type("Class size", "4")
  }

  if meanwhile == :undo { tab.click("Undo") }
  if meanwhile is :reload | :change_and_reload { tab.reload() }
  expect rescue(tab) == ["damaged"]
  shown = names(tab)
  tab.click(css(".unread button", text: "Dismiss"))
  expect names(tab) == shown and not tab.is_visible(notice)

  // A browser that's full can't remember that she dismissed it.
  if meanwhile != :fill_storage { tab.reload() }
  expect names(tab) == shown and not tab.is_visible(notice)
  tab.type("Class size", "5")
  expect not tab.is_visible(notice)
}

test "a save that's spoiled while the page is open is offered too, however late word of it comes" {
  tab = if each(true, false) { open_tab("/") } else { open_with(book_of_four()) }
  is_heard = each(true, false)
  tab.store(:local, "yearbook", "damaged", is_heard: is_heard)
  if not is_heard { tab.type("Class size", "5") }
  expect rescue(tab) == ["damaged"]
}

test "a second bad save doesn't take the place of the first, and isn't hushed by its dismissal" {
  set_time_limit(120s)
  tab = open_with_text("first")
  tab.type("Class size", "4")
  is_dismissed = each(true, false)
  if is_dismissed { tab.click("Dismiss") }
  tab.store(:local, "yearbook", "second")
  tab.reload()
  expect rescue(tab).join(" ") == if is_dismissed { "second" } else { "first second" }
}

test "a save that was put aside before there was a notice is offered once" {
  tab = open_with(book_of_four())
  tab.store(:local, "yearbook.unread", "damaged")
  tab.reload()
  expect rescue(tab) == ["damaged"]
  tab.click("Dismiss")
  tab.reload()
  expect not tab.is_visible(notice) and tab.stored(:local, "yearbook.unread") == "damaged"
}

test "a save that's spoiled in the same way again gets a new notice" {
  tab = open_with_text("")
  for step in each([0, 1], [1, 0]) {
    if step == 0 { tab.click("Dismiss") } else { tab.type("Class size", "4") }
  }

  tab.store(:local, "yearbook", "", is_heard: false)
  tab.reload()
  expect rescue(tab) == [""]
}

test "dismissing the notice in one tab ends it in another, and is no change to the class" {
  (tab, other) = (open_with_text("damaged"), open_tab("/"))
  expect other.is_visible(notice)
  tab.click("Dismiss")
  expect not other.is_visible(notice) and tab.is_disabled("Undo")
  expect tab.stored(:local, "yearbook") == "damaged"
}

test "a damaged save gives way to the first class" {
  tab = open_tab("/")
  before = names(tab)
  tab.store(:local, "yearbook", `{"class": 3}`)
  tab.reload()
  expect names(tab) == before
}

test "a saved class of three gives way too, and its text is put aside rather than lost" {
  tab = open_tab("/")
  before = names(tab)
  tab.store(:local, "yearbook", "\{\"class\":{saved_class_of(4)}}")
  expect names(tab).size == 4
  too_small = "\{\"class\":{saved_class_of(3)}}"
  tab.store(:local, "yearbook", too_small)
  tab.reload()
  expect names(tab) == before
  tab.type("Class size", "5")
  expect tab.stored(:local, "yearbook.unread") == too_small
}
