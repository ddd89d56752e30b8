import test_tabs { BrowserTab, css, open_tab }
import ../fixtures { barnaby, enid, first_class_with, margot, marriage, ned, pearl, tie, wilf }
import ../rules/class { Class, ClassSize }
import ../yearbook { Yearbook }
import ./helpers { name_of, names, open_tied, open_with, person, pick }

with test_tabs

test "the album has the same people, with the same captions, at each of nine ages" {
  set_time_limit(120s)
  tab = open_tab("/")
  tab.type("Class size", "8")
  var one_by_one = List<Text>()
  for age in [7, 12, 18, 30, 40, 50, 60, 70, 80] {
    tab.type("Age", "{age}")
    expect names(tab).sorted() == List.filled_by(8, name_of).sorted()
    one_by_one += names(tab)
  }

  tab.click("Album")
  expect names(tab) == one_by_one and tab.count(css(".person")) == 72
  years = [1954, 1959, 1965, 1977, 1987, 1997, 2007, 2017, 2027]
  expect tab.texts(css("figcaption h2")) == years.map(year => "Larkfield School, {year}")
}

test "somebody who's picked is lit in every photograph" {
  tab = open_tab("/")
  tab.type("Class size", "4")
  tab.click(name_of(2))
  tab.click("Album")
  expect tab.count(css(".lit")) == 9 and tab.count(css("{person(name_of(2))}.lit")) == 9
  tab.click("Show everyone")
  expect tab.count(css(".lit")) == 0
}

test "each photograph marks the ties of its own age" {
  set_time_limit(120s)
  tab = open_tied([marriage, tie(:rivals, ned, wilf, 7, 7)])
  tab.type("Class size", "4")
  pick(tab, "Wilf Thackray")
  tab.click("Album")
  expect tab.texts(css(".name.tied")) == ["Ned Crake", "Margot Wren", "Margot Wren"]
  expect tab.count(css(".person.tied")) == 3
}

test "each photograph lists the ties that have begun or ended since the one before" {
  set_time_limit(120s)
  tab = open_tied([
    tie(:married, wilf, pearl, 50, 80),
    marriage,
    tie(:best_friends, ned, pearl, 7, 12),
    tie(:rivals, ned, wilf, 61, 61),
  ])

  tab.type("Class size", "4")
  tab.click("Album")
  news = List.filled_by(9, at => tab.texts(css(".album section:nth-child({at + 1}) .news li")))
  expect news.map(lines => lines.size) == [1, 0, 1, 1, 0, 2, 0, 2, 0]
  expect news.flat_map(lines => lines) == [
    "The best friendship of Ned Crake and Pearl Stroud began in 1954.",
    "The best friendship of Ned Crake and Pearl Stroud ended in 1959.",
    "The marriage of Wilf Thackray and Margot Wren began in 1972.",
    "The marriage of Wilf Thackray and Margot Wren ended in 1996.",
    "The marriage of Wilf Thackray and Pearl Stroud began in 1997.",
    "The rivalry of Ned Crake and Wilf Thackray began in 2008.",
    "The rivalry of Ned Crake and Wilf Thackray ended in 2008.",
  ]
}

test "a tie that lasts to 79 ends under the last photograph" {
  set_time_limit(120s)
  tab = open_tied([tie(:rivals, ned, pearl, 70, 79)])
  tab.click("Album")
  expect tab.texts(css(".album section:nth-child(8) .news li"))
    == ["The rivalry of Ned Crake and Pearl Stroud began in 2017."]
  expect tab.texts(css(".album section:nth-child(9) .news li"))
    == ["The rivalry of Ned Crake and Pearl Stroud ended in 2026."]
  expect tab.count(css(".news li")) == 2
}

// The room on a sheet of A4 and of Letter, in pixels, inside the margins.
const papers = [(1047, 718), (980, 740)]

// Opens the album with its print styles, in a window the size of that room.
fn print(class: Class, width: Int, height: Int) -> BrowserTab {
  tab = open_with(Yearbook { class })
  tab.resize(width, height)
  tab.click("Album")
  tab.set_printing(true)
  tab
}

// Returns the first class at this size, with some of it married from 25 to 80.
fn married_off(size: ClassSize, couples: Int) -> Class {
  var class = Yearbook().class
  class.resize(size, 1)
  for at in 0..couples {
    class.add_tie(
      tie(:married, class.pupils[2 * at].id, class.pupils[2 * at + 1].id, 25, 80)
    ) catch _ {
      panic("nobody marries twice")
    }
  }

  class
}

test "four marriages fit on the sheet at 30, and the sheets before it keep their size" {
  set_time_limit(120s)
  (width, height) = each(papers)
  couples = [(wilf, margot), (0, 1), (2, barnaby), (5, enid)]
  class = first_class_with(couples.map(((one, other)) => tie(:married, one, other, 25, 80)))
  tab = print(class, width, height)
  expect tab.count(css(".album section:nth-child(4) .news li")) == 4
  for sheet in tab.bounding_boxes(css(".album section")) { expect sheet.height <= F64(height) }
  full_width = if width == 1047 { 823.0 } else { 825.0 }
  for picture in tab.bounding_boxes(css(".picture"))[..3] {
    expect picture.width.round() == full_width
  }
}

test "a class of 40 has room for twelve marriages on one sheet" {
  set_time_limit(120s)
  (width, height) = each(papers)
  tab = print(married_off(40, 12), width, height)
  expect tab.count(css(".album section:nth-child(4) .news li")) == 12
  for sheet in tab.bounding_boxes(css(".album section")) { expect sheet.height <= F64(height) }
}

test "a photograph shrinks for twelve lines of news, and keeps its size while thirteen run on" {
  set_time_limit(120s)
  (width, height) = papers[0]
  couples = each(12, 13)
  tab = print(married_off(40, couples), width, height)
  pictures = tab.bounding_boxes(css(".picture"))
  (at_7, at_30) = (pictures[0].width, pictures[3].width)
  sheet = tab.bounding_boxes(css(".album section"))[3]
  if couples == 12 {
    expect at_30 < at_7 and sheet.height <= F64(height)
  } else {
    expect at_30.round() == at_7.round() and sheet.height > F64(height)
  }
}

test "up to twelve lines of news fit a sheet, whose photograph shrinks only as far as it must" {
  set_time_limit(120s)
  (width, height) = each(papers)
  var class = married_off(each(6, 24, 40), 0)
  ids = class.pupils.map(pupil => pupil.id)
  if each(false, true) {
    for id in ids { class.rename(id, "Wilhelmina Wainscot {id}") }
  }

  // Each rivalry is a line under the photograph of its year, and another under the next.
  for (age, count) in [(7, 1), (12, 2), (18, 5), (30, 7), (60, 9)] {
    for at in 0..count {
      class.add_tie(tie(:rivals, ids[at % 3], ids[3 + at / 3], age, age))
    }
  }

  tab = print(class, width, height)
  lines = List.filled_by(9, at => tab.count(css(".album section:nth-child({at + 1}) .news li")))
  expect lines.min() == 0 and lines.max() == 12
  (sheets, mounts) = (tab.bounding_boxes(css(".album section")), tab.bounding_boxes(css(".mount")))
  captions = tab.bounding_boxes(css("figcaption"))
  for at, picture in tab.bounding_boxes(css(".picture")) {
    caption = captions[at]
    padding = caption.x - mounts[at].x
    used = caption.y + caption.height + padding - sheets[at].y
    expect sheets[at].height <= F64(height) and used < F64(height) + 0.1
    expect picture.y + picture.height <= caption.y
    expect (picture.width * 9.0 / 16.0 - picture.height).abs() < 0.1
    expect (picture.width - caption.width).abs() < 0.1 or used > F64(height) - 0.1
  }
}
