import ./rules/class { Class }

fn photograph_of(book: Yearbook) -> Photograph {
  Photograph(book.class.pupils.map(pupil => pupil.nature), 30)
}

test "a saved photograph paints each person once, in the order of the caption" {
  book = Yearbook { class: Class(9, 2) }
  photograph = photograph_of(book)
  groups = mounted_print(book, photograph)
    .lines()
    .filter(line => line.contains("<g ") and not line.contains("translate(0 0)"))
  expect groups.size == 9
  for at, place in photograph.places {
    expect groups[at].contains("translate({place.seat.x} {-place.y()})")
    expect photograph.likenesses[place.figure.who].strokes.all(it => groups[at].contains(it.path))
  }
}

test "long names wrap without losing their order, and can't break the file" {
  var book = Yearbook { class: Class(40, 2), school: "Smith & <Jones>" }
  for id in 0..40 { book.class.rename(id, "Maximiliana Featherstonehaugh {id}") }
  photograph = photograph_of(book)
  lines = caption_lines(book, photograph)
  expect lines.size > 8 and lines.all(line => line.size <= longest_line)
  numbers = lines.join(" ").replace(",", "").words().list().filter_map(word => word.to_int())
  expect numbers == photograph.places.map(place => place.figure.who)
  expect mounted_print(book, photograph).contains(">Smith &amp; &lt;Jones&gt;, 1977<")
}
