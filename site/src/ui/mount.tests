import test_tabs { BrowserTab, css, open_tab, wait }
import ../readers { caption_in }
import ../rules/class { Class }
import ../yearbook { Yearbook }
import ./helpers { name_of, names, open_with, person, save }

with test_tabs

test "the caption reads as the people stand on the screen" {
  set_time_limit(120s)
  tab = open_tab("/")
  tab.type("Age", each("7", "14", "80"))
  wait(1s)
  expect tab.texts(css("figcaption i"))
    == ["Back row, from left:", "Middle row, from left:", "Front row, from left:"]
  var row_above = -1000.0
  for line in 1..=3 {
    row = tab.texts(css("figcaption p:nth-of-type({line}) .name"))

    // A person's last mark is part of their face.
    boxes =
      row.map(name => tab.bounding_box(css("{person(name)} > g:nth-child(2) > path:last-child")))
    expect boxes.map(box => box.x).sorted() == boxes.map(box => box.x)
    middle = boxes.sum(box => box.y) / F64(boxes.size)
    expect middle > row_above + 30.0
    row_above = middle
  }

  expect names(tab).sorted() == List.filled_by(24, name_of).sorted()
}

test "pressing a face in the photograph opens that pupil's card" {
  tab = open_tab("/")
  name = names(tab)[9]
  box = tab.bounding_box(css(person(name)))
  tab.point_at(css(person(name)), box.width / 2.0, box.height * 0.2)
  tab.pointer_down()
  tab.pointer_up()
  expect tab.value("Name") == name
  expect tab.texts(css(".name[aria-pressed=true]")) == [name]
}

test "the note under the first photograph names the two who changed seats" {
  tab = open_tab("/")
  expect tab.texts(css(".remarks"))
    == ["Monty Chaudhry was hidden, and changed seats with Pearl Stroud."]

  // Pearl is ahead of Monty on the register, so she would otherwise have been on his left.
  register = List.filled_by(24, name_of)
  expect (register.find("Pearl Stroud") else 99) < (register.find("Monty Chaudhry") else 0)
  expect names(tab)[2..4] == ["Monty Chaudhry", "Pearl Stroud"]
}

test "people are painted in the order of the caption, which is the order that's proved" {
  tab = open_tab("/")
  order = names(tab).map(name => person(name))
  for at in 1..order.size { expect tab.count(css("{order[at - 1]} ~ {order[at]}")) == 1 }
}

// Each row of each caption on the screen, as she reads it.
fn rows(tab: BrowserTab) -> List<Text> { tab.texts(css("figcaption p")) }

// The same for a saved photograph, whose rows may run on, and have marks of direction that don't
// show.
fn saved_rows(tab: BrowserTab) -> List<Text> {
  file = save(tab, "The photograph at 7, as SVG").replace("\u{200e}", "")
  var joined = List<Text>()
  for (_, line) in caption_in(file) {
    if line.contains("from left:") {
      joined.push(line)
    } else {
      joined[joined.size - 1].add(" {line}")
    }
  }

  joined
}

test "while a name has a comma, semicolons part the names" {
  set_time_limit(120s)
  tab = open_tab("/")
  with_commas = rows(tab).map(row => row.replace("Pearl Stroud", "Zoë Bell"))
  tab.click("Pearl Stroud")
  tab.type("Name", "Bell, Zoë")
  tab.press("enter")
  back_row = "Back row, from left: Asha Fairlie; Enid Ibarra; Monty Chaudhry; Bell, Zoë; "
    + "Winnie Drabble; Freya Eberhart; Zora Pargeter"
  with_semicolons = rows(tab)
  expect with_semicolons[0] == back_row
  expect with_semicolons.map(row => row.count(";")) == [6, 7, 8]
  expect saved_rows(tab) == with_semicolons
  tab.click("Album")
  expect rows(tab)[..3] == with_semicolons and rows(tab).sum(row => row.count(";")) == 9 * 21

  tab.click("Photograph")
  tab.type("Name", "Bell; Zoë")
  tab.press("enter")
  expect tab.texts(css(".panel .danger"))
    == ["A name can't have a semicolon, since the caption uses those to part names."]
  expect rows(tab) == with_semicolons
  tab.type("Name", "Zoë Bell")
  tab.press("enter")
  expect rows(tab) == with_commas
}

// Counts along each row as a reader would, who goes by semicolons if the caption has any.
fn counted(caption: [Text]) -> List<Text> {
  mark = if caption.any(row => row.has(';')) { ";" } else { "," }
  caption.flat_map(row => {
    listed = row.cut_text("from left: ").1 else panic("a row says so")
    listed.split_text(mark).list().map(name => Text(name.trim()))
  })
}

test "whatever marks she types in a name, counting along a caption gives each seat its owner" {
  set_time_limit(120s)
  tab = open_with(Yearbook { class: Class(5, 1) })
  tab.click(names(tab)[each(0, 4)])
  for name in ["A, B", "A,B,C", ",A", "A,", "A; B", ",;", "A，B", "A; B, C", "A"] {
    tab.type("Name", name)
    tab.press("enter")
    expect counted(rows(tab)) == names(tab)
    expect counted(saved_rows(tab)) == names(tab)
  }
}

test "on a phone, only the start of a row reaches the caption's margin" {
  set_time_limit(120s)
  tab = open_tab("/")
  tab.resize(390, 800)
  margin = tab.bounding_box(css("figcaption p:nth-of-type(1) i")).x
  for row in 2..=3 {
    expect tab.bounding_box(css("figcaption p:nth-of-type({row}) i")).x == margin
  }

  for name in names(tab) { expect tab.bounding_box(name).x > margin + 16.0 }
}
