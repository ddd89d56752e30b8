import test_tabs { css }
import ../fixtures { margot, marriage, ned, tie, wilf, zora }
import ./helpers { drag, names, open_tied, open_with, pick, saved_book }

with test_tabs

test "a pupil who goes takes her tie along, the page says so, and one Undo brings both back" {
  set_time_limit(120s)
  tab = open_tied([marriage])
  pick(tab, "Margot Wren")
  tab.click("Unlock")
  before = saved_book(tab)
  control = each("Reroll", "Reroll 23 unlocked", "Boys", "Class size")
  if control != "Reroll" { tab.click("Back to the class") }
  if control == "Class size" { tab.type(control, "4") } else { tab.click(control) }
  after = saved_book(tab).class
  expect tab.is_visible("1 tie was removed.") and not names(tab).has("Margot Wren")
  expect after.ties.is_empty() and after.pupil(wilf) == before.class.pupil(wilf)
  tab.click("Undo")
  expect saved_book(tab) == before
}

test "one drag of the size slider counts the lost ties once" {
  set_time_limit(120s)
  var tied = Yearbook()
  for it in [
    marriage,
    tie(:rivals, zora, ned, 7, 9),
    tie(:rivals, margot, 0, 7, 9),
    tie(:rivals, 0, 1, 7, 9),
  ] {
    tied.class.add_tie(it)
  }

  for id in 0..24 { tied.class.set_locked(id, false) }
  tab = open_with(tied)
  drag(tab, :mouse, "Class size", 150.0, [100.0, 2.0, 150.0, 2.0].map(x => (x - 150.0, 0.0)))
  expect tab.is_visible("3 ties were removed.") and tab.texts(css("[data-kind]")).size == 1
}
