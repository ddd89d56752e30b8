import ../fixtures { class_of_four }

test "a new name is tidied and locks its owner, and a bad one is refused" {
  var class = class_of_four()
  class.rename(1, "  Zoë   de Witt ")
  expect class.pupils[1].name == "Zoë de Witt" and class.locked_count() == 1
  expect class.rename(0, "Zoë de  Witt") fails NameRefusal.taken
  expect class.rename(0, "  ") fails NameRefusal.blank
  expect class.rename(0, "é".repeat(33)) fails NameRefusal.too_long
  class.rename(0, "é".repeat(32))
}

test "spaces that can't be seen make neither a name, nor a second owner of one" {
  var class = class_of_four()
  class.rename(1, "Jane Eyre")
  space = each("\u{a0}", "\u{2009}", "\u{3000}")
  expect class.rename(0, space) fails NameRefusal.blank
  expect class.rename(0, "\u{200b}{space}") fails NameRefusal.blank
  expect class.rename(0, "Jane{space}Eyre{space}") fails NameRefusal.taken
}

test "a name can't be a mark that doesn't show, or somebody else's with its accent typed apart" {
  var class = class_of_four()
  class.rename(1, "Zoë Bell")
  expect class.rename(0, "Zoe\u{308} Bell") fails NameRefusal.taken
  expect class.rename(0, "\u{200e}") fails NameRefusal.blank
}

test "nothing that can't be seen makes a name, or a second owner of one" {
  var class = class_of_four()
  class.rename(1, "Jane Eyre")
  unseen = each(
    "\u{ad}",
    "\u{34f}",
    "\u{61c}",
    "\u{200b}",
    "\u{200d}",
    "\u{200f}",
    "\u{202a}",
    "\u{2060}",
    "\u{2800}",
    "\u{3164}",
    "\u{fe0f}",
    "\u{e0020}",
  )

  expect class.rename(0, "{unseen} {unseen}") fails NameRefusal.blank
  for name in ["{unseen}Jane Eyre", "Jane{unseen} Eyre", "Jane {unseen} Eyre {unseen}"] {
    expect class.rename(0, name) fails NameRefusal.taken
  }
}

test "a name keeps the joiners that its script needs, and an accent still tells two apart" {
  var class = class_of_four()
  wanted: List<Text> = ["علی\u{200c}رضا", "Zoë", "Zoe"]
  for id, name in wanted { class.rename(id, name) }
  expect class.pupils[..3].map(pupil => Text(pupil.name)) == wanted
}

test "only the plain comma and the plain semicolon count" {
  var class = class_of_four()
  class.rename(0, "Bell{each("，", "،", "、", "；", "؛", "\u{37e}")} Zoë")
  expect class.separator() == ','
}
