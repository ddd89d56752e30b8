// No claim says what a view draws. These tests tie what's on the screen to the proved places.
import test_tabs { BoundingBox, BrowserTab, css, wait }
import ../draw/portrait { Portrait }
import ../fixtures { photograph_of, unruly_book }
import ../life/years { Age, Reunion }
import ../rules/sight { Box }
import ../scenery { Scenery }
import ./helpers { open_with, person }

with test_tabs

// Returns the pixels that a box of the photograph ought to take up.
fn on_screen(box: Box, frame: Box, picture: BoundingBox) -> BoundingBox {
  scale = picture.width / F64(frame.right - frame.left)
  BoundingBox {
    x: picture.x + scale * F64(box.left - frame.left),
    y: picture.y + scale * F64(frame.top - box.top),
    width: scale * F64(box.right - box.left),
    height: scale * F64(box.top - box.bottom),
  }
}

fn holds(outer: BoundingBox, inner: BoundingBox) -> Bool {
  outer.x <= inner.x
    and inner.x + inner.width <= outer.x + outer.width
    and outer.y <= inner.y
    and inner.y + inner.height <= outer.y + outer.height
}

// Expects each pupil's eyes and mouth to be laid out where they're proved to be, and returns where.
fn expect_faces(tab: BrowserTab, book: Yearbook, photograph: Photograph) -> List<BoundingBox> {
  picture = tab.bounding_box(css(".picture"))
  var faces = List<BoundingBox>()
  for place in photograph.places {
    pupil = book.class.pupils[place.figure.who]
    (face, x, y) = (place.figure.face, place.seat.x, place.y())
    box = Box {
      left: x + face.left,
      right: x + face.right,
      bottom: y + face.bottom,
      top: y + face.top,
    }

    proved = on_screen(box, photograph.frame, picture)
    paths =
      strokes(Portrait(pupil.nature, photograph.age).eyes_and_mouth).map(it => "[d=\"{it.path}\"]")
    drawn = tab.bounding_boxes(css("{person(pupil.name)} :is({paths.join(", ")})"))
    expect drawn.size >= paths.size and drawn.all(it => holds(proved, it))
    expect holds(picture, proved)
    faces.push(proved)
  }

  faces
}

test "every face is laid out at its proved place, and only people come near it" {
  set_time_limit(120s)
  book = unruly_book(15, 0)
  tab = open_with(book)
  for (age, width) in [(7, 1280), (50, 1280), (7, 700), (7, 390)] {
    tab.resize(width, 800)
    tab.type("Age", "{age}")
    wait(1s)
    faces = expect_faces(tab, book, photograph_of(book.class, Age(age)))

    // These are the padlocks, the front bench, the slate and its chalk, and the zoom buttons.
    others = tab.bounding_boxes(css(".padlock, .person ~ :not(.person), .zoomable button"))
    expect others.size >= book.class.locked_count() + 4
    expect not others.any(other => faces.any(face => other.overlaps(face)))
  }
}

test "a pile of books is laid out under its owner, and hides nobody behind it" {
  set_time_limit(120s)
  book = unruly_book(15, 0)
  photograph = photograph_of(book.class, 7)
  tab = open_with(book)
  picture = tab.bounding_box(css(".picture"))
  faces = expect_faces(tab, book, photograph)
  expect photograph.places.count(place => place.books > 0) == 3
  for at, place in photograph.places {
    if place.books == 0 { continue }
    name = book.class.pupils[place.figure.who].name
    pile = tab.bounding_boxes(css("{person(name)} > g:first-child > path"))
    (x, step) = (place.seat.x, place.seat.level)
    room = Box { left: x - 36, right: x + 36, bottom: step - 2, top: step + 8 * place.books + 2 }
    expect pile.size == place.books
      and pile.all(it => holds(on_screen(room, photograph.frame, picture), it))
    expect not pile.any(it => faces[..at + 1].any(face => it.overlaps(face)))
  }
}

// Expects the picture that `selector` matches to have the photograph's marks, and no others.
fn expect_painted(tab: BrowserTab, selector: Str, book: Yearbook, photograph: Photograph) {
  scenery = Scenery(photograph)
  var marks = scenery.behind.size + scenery.bench.size + scenery.slate.size
  for at, place in photograph.places {
    (pupil, likeness) =
      (book.class.pupils[place.figure.who], photograph.likenesses[place.figure.who])

    // The yard comes first, and the bench just before those who sit on it.
    child = "{selector} > :nth-child({at + if place.is_seated() { 3 } else { 2 }})"
    expect tab.attribute(css(child), "data-tip") == pupil.name
    expect tab.attribute(css(child), "style")
      == "transform: translate({place.seat.x}px, {-place.y()}px);"
    expect tab.attribute(css("{child} > :nth-child(2) > :last-child"), "d")
      == likeness.strokes.last()?.path
    marks += place.books
      + likeness.strokes.size
      + (if pupil.is_locked { padlock(place).size } else { 0 })
  }

  expect tab.count(css("{selector} path")) == marks
  expect tab.count(css("{selector} :not(g, path)")) == 2
}

test "the largest class is painted in the proved order and places, with nothing added" {
  set_time_limit(120s)
  book = unruly_book(40, 6)
  expect_painted(open_with(book), ".picture", book, photograph_of(book.class, 7))
}

test "each page of the album is painted in the proved order and places, with its own caption" {
  set_time_limit(120s)
  book = unruly_book(15, 0)
  tab = open_with(book)
  tab.click("Album")
  for page, reunion in Reunion.all {
    section = ".album > :nth-child({page + 1})"
    photograph = photograph_of(book.class, reunion.age)
    expect_painted(tab, "{section} .picture", book, photograph)
    for (line, row) in [(1, 2), (2, 1), (3, 0)] {
      places = photograph.places.filter(place => place.seat.row == row).sorted_by(it => it.seat.x)
      expect tab.texts(css("{section} figcaption p:nth-of-type({line}) .name"))
        == places.map(place => Text(book.class.pupils[place.figure.who].name))
    }
  }
}

test "each mark of a person is painted in its own colors and width" {
  set_time_limit(120s)
  book = unruly_book(4, 0)
  photograph = photograph_of(book.class, 7)
  tab = open_with(book)
  drawing = "{person(book.class.pupils[1].name)} > :nth-child(2)"
  for at, it in photograph.likenesses[1].strokes {
    path = css("{drawing} > :nth-child({at + 1})")
    drawn = ["d", "fill", "stroke", "stroke-width", "opacity"].map(
      name => tab.attribute(path, name) else ""
    )
    expect drawn == [
      it.path,
      "#{it.fill.rgba.hex(8)}",
      "#{it.stroke.rgba.hex(8)}",
      "{it.width}",
      "{it.opacity}",
    ]
  }
}
