// Everyone's story, as she reads it on the cards and in the cast list.
import test_tabs { BrowserTab, css, open_tab }
import ../fixtures { cast_with_repeats, file_with_repeats }
import ../life/story { Story }
import ../readers { stories_in, variety }
import ./helpers { open_with_text, pick, save, saved_book }

with test_tabs

// Returns the stories in the cast list, having checked each against its pupil's card.
fn stories_on_cards(tab: BrowserTab) -> List<story.Story> {
  listed = stories_in(save(tab, "The cast list, with your notes"))
  for at, pupil in saved_book(tab).class.pupils {
    pick(tab, pupil.name)
    expect tab.texts(css("dd"))[1..] == [listed[at].at_seven, listed[at].later, listed[at].secret]
  }

  listed
}

test "each card of the first class has a story of its own, which is the cast list's" {
  set_time_limit(120s)
  expect variety(stories_on_cards(open_tab("/"))) == [24, 24, 24]
}

test "an old save keeps its repeats, and an open card follows a reroll and its Undo" {
  set_time_limit(120s)
  tab = open_with_text(file_with_repeats.utf8_lossy())
  before = stories_in(cast_with_repeats.utf8_lossy())
  expect stories_on_cards(tab) == before

  // Ned and Oscar are the second and third mayors. Neither's story changes when the first goes.
  pick(tab, "Orla Nakamura")
  tab.click("Reroll")
  after = stories_in(save(tab, "The cast list, with your notes"))
  expect after[..2] == before[..2] and after[2] != before[2] and after[3..] == before[3..]
  expect tab.texts(css("dd"))[1..] == [after[2].at_seven, after[2].later, after[2].secret]
  tab.click("Undo")
  expect tab.texts(css("dd"))[1..] == [before[2].at_seven, before[2].later, before[2].secret]
}

test "a class of 40 never has a repeat, and twenty rerolls show most of the lines" {
  set_time_limit(300s)
  tab = open_tab("/")
  tab.type("Class size", "40")
  expect variety(stories_in(save(tab, "The cast list, with your notes"))) == [40, 40, 40]
  var seen = List<Story>()
  for _ in 0..20 {
    tab.click("Reroll everyone")
    stories = stories_in(save(tab, "The cast list, with your notes"))
    expect variety(stories) == [40, 40, 40]
    seen += stories
  }

  expect variety(seen).all(count => count >= 50)
}
