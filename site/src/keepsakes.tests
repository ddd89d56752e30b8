import crc
import ./draw/curve { Point, Segment, at }
import ./draw/furniture { books, slate_y }
import ./draw/ink { strokes }
import ./draw/paint { rgb }
import ./draw/portrait { Portrait }
import ./fixtures { photograph_of, unruly_book }
import ./life/years { Age }
import ./readers { between, caption_in, numbers_in }
import ./remarks { seating_notes }
import ./rules/class { Class }
import ./scenery { Scenery }

test "a saved photograph paints each person once, in the order of the caption" {
  book = Yearbook { class: Class(9, 2) }
  photograph = photograph_of(book.class, 30)
  groups = mounted_print(book, photograph)
    .lines()
    .filter(line => line.contains("<g ") and not line.contains("translate(0 0)"))
  expect groups.size == 9
  for at, place in photograph.places {
    expect groups[at].contains("translate({place.seat.x} {-place.y()})")
    expect photograph.likenesses[place.figure.who].strokes.all(it => groups[at].contains(it.path))
  }
}

test "long names wrap without losing their order, and can't break the file" {
  var book = Yearbook { class: Class(40, 2), school: "Smith & <Jones>" }
  for id in 0..40 { book.class.rename(id, "Maximiliana Featherstonehaugh {id}") }
  photograph = photograph_of(book.class, 30)
  lines = caption_in(mounted_print(book, photograph)).map(((_, line)) => line)
  expect lines.size > 8
  expect_on_the_card(book, photograph)
  numbers = lines.join(" ").replace(",", "").words().list().filter_map(word => word.to_int())
  expect numbers == photograph.places.map(place => place.figure.who)
  expect mounted_print(book, photograph).contains(">Smith &amp; &lt;Jones&gt;, 1977<")
}

// The tests below read the file as a drawing program would, and take no measurement on trust.

// As in the file, y runs down.
data Area { left: F64, right: F64, top: F64, bottom: F64 }

// One <path>, with small areas that together hold its edge.
data Painted { path: Text, edge: List<Area> }

// Returns each group's paths, in the order in which they're painted.
fn groups_in(file: Str) -> List<List<Painted>> {
  file.split_text("<g ").list()[1..].map(group => {
    [x, y] = numbers_in(between(group, "transform='translate(", ")")) else panic("it has two")
    [scale] = numbers_in(between(group, ") scale(", ")'")) else panic("it has one")
    group.split_text("<path").list()[1..].map(tag => {
      path = between(tag, " d='", "'")
      pen = numbers_in(between(tag, " stroke-width='", "'"))[0] * scale / 2.0
      Painted { path, edge: curves_in(path, at(x, y), scale).flat_map(it => areas_along(it, pen)) }
    })
  })
}

fn curves_in(path: Str, origin: Point, scale: F64) -> List<Segment> {
  var curves = List<Segment>(), start = origin
  for index, step in path.replace("M", "").replace("Z", "").replace("L", "C").split('C').list() {
    points = numbers_in(step).chunks(2).map(it => origin.moved(it[0] * scale, it[1] * scale))
    end = points[points.size - 1]
    if index > 0 {
      (pull, push) = if points.size == 3 { (points[0], points[1]) } else { (start, end) }
      curves.push(Segment { start, pull, push, end })
    }

    start = end
  }

  curves
}

fn areas_along(curve: Segment, pen: F64) -> List<Area> {
  steps = (curve.start.distance_to(curve.end) / 3.0).to_int_clamped(2, 40)
  List.filled_by(steps, step => {
    (from, to) = (curve.point(F64(step) / F64(steps)), curve.point(F64(step + 1) / F64(steps)))
    Area {
      left: min(from.x, to.x) - pen,
      right: max(from.x, to.x) + pen,
      top: min(from.y, to.y) - pen,
      bottom: max(from.y, to.y) + pen,
    }
  })
}

fn area_round(paths: [Painted]) -> Area {
  var all = paths[0].edge[0]
  for it in paths.flat_map(path => path.edge) {
    all = Area {
      left: min(all.left, it.left),
      right: max(all.right, it.right),
      top: min(all.top, it.top),
      bottom: max(all.bottom, it.bottom),
    }
  }

  all
}

// A shape that covers any of a face has some of its edge on that face or straight above it.
fn Area.reaches(self, face: Area) -> Bool {
  @left < face.right and face.left < @right and @top < face.bottom
}

// Expects each pupil's own eyes and mouth to be in the file once, in the picture and uncovered.
fn expect_every_face(book: Yearbook, age: Age) -> Photograph {
  photograph = photograph_of(book.class, age)
  file = mounted_print(book, photograph)
  groups = groups_in(file)
  wholes = groups.map(group => area_round(group))
  [left, top, width, height] =
    numbers_in(between(file, "height='900' viewBox='", "'")) else panic("a viewBox has four")
  for pupil in book.class.pupils {
    paths = strokes(Portrait(pupil.nature, age).eyes_and_mouth).map(it => it.path)
    found = List
      .filled_by(groups.size, it => it)
      .filter(it => paths.all(path => groups[it].any(painted => painted.path == path)))
    [own] = found else panic("{pupil.name} is in the file {found.size} times")
    face = area_round(groups[own].filter(painted => paths.has(painted.path)))
    expect left < face.left and face.right < left + width
    expect top < face.top and face.bottom < top + height
    for later in own + 1..groups.size {
      if not wholes[later].reaches(face) { continue }
      expect not groups[later].any(painted => painted.edge.any(it => it.reaches(face)))
    }
  }

  photograph
}

test "in a saved photograph, nothing covers the faces of those who were raised or moved" {
  set_time_limit(120s)
  photograph = expect_every_face(unruly_book(40, 6), 7)
  expect photograph.swaps.size > 0 and photograph.places.count(place => place.books > 0) > 1
}

test "nothing covers a face in the saved photograph of a small class" (luck: u32, age: Age) {
  set_time_limit(120s)
  _ = expect_every_face(unruly_book(6, luck), age)
}

test "a saved photograph has each person at their proved place, with their books and no more" {
  set_time_limit(120s)
  book = unruly_book(40, 6)
  photograph = photograph_of(book.class, 7)
  scenery = Scenery(photograph)
  var expected: List<(Text, List<Stroke>)> = [("0 0", scenery.behind)]
  for index, place in photograph.places {
    if place.is_seated() and not photograph.places[index - 1].is_seated() {
      expected.push(("0 0", scenery.bench))
    }

    person = strokes(books(place)) + photograph.likenesses[place.figure.who].strokes
    expected.push(("{place.seat.x} {-place.y()}", person))
  }

  expected.push(("0 0", scenery.slate))
  groups = mounted_print(book, photograph).split_text("<g ").list()[1..]
  expect groups.map(group => Text(between(group, "translate(", ")"))) == expected.map(it => it.0)
  for index, group in groups {
    paths = group.split_text("<path").list()[1..].map(tag => Text(between(tag, " d='", "'")))
    expect paths == expected[index].1.map(it => it.path)

    // A path's lengths are in tenths.
    expect between(group, ") scale(", ")'") == "0.1"
  }
}

test "a saved mark keeps its colors and its width" {
  mark = ink.line([at(0.0, 0.0), at(1.0, 0.0)], rgb(0x0a80ff), 1.5, opacity: 0.25)
  expect path(strokes([mark])[0])
    .text()
    .ends_with("fill='none' stroke='#0a80ff' stroke-width='15' opacity='0.25'/>")
}

test "the only words in a saved picture are on the slate" {
  book = Yearbook { class: Class(4, 2) }
  picture = Text(between(mounted_print(book, photograph_of(book.class, 30)), "<svg x=", "</svg>"))
  chalk = picture.split_text("<text y='").list()[1..]
  expect chalk.map(it => Text(between(it, ">", "<"))) == ["Age 30", "1977"]
  expect chalk.all(it => slate_y - 10.0 < numbers_in(it.cut_text("'").0)[0] < slate_y + 20.0)
}

test "a saved caption names the rows from the back, each from the left, by who is drawn there" {
  set_time_limit(120s)
  book = unruly_book(15, 0)
  photograph = photograph_of(book.class, 7)
  for (row, title) in [(2, "Back row"), (1, "Middle row"), (0, "Front row")] {
    places = photograph.places.filter(place => place.seat.row == row).sorted_by(it => it.seat.x)
    names = places.map(place => Text(book.class.pupils[place.figure.who].name)).join(", ")
    expect mounted_print(book, photograph).contains(
      "y='{1112 - 36 * row}' font-size='24'><tspan font-weight='bold'>{title}, from left:</tspan> {names}<"
    )
  }
}

test "two names in Hebrew are saved in the order in which their owners sit" {
  var book = Yearbook { class: Class(4, 2) }
  for id, name in ["אבי", "בן", "גד", "דן"] { book.class.rename(id, name) }
  photograph = photograph_of(book.class, 30)
  [left, right] = photograph.caption[1].places.map(
    place => Text(book.class.pupils[place.figure.who].name)
  ) else panic("two sit")

  // With only a comma and a space between them, they'd be one run of text that goes right to left.
  file = mounted_print(book, photograph)
  expect file.contains(left) and file.contains(right) and not file.contains("{left}, {right}")
}

// By Unicode's rules, two names stay in turn if something that goes left to right is between them,
// and nothing has overridden the direction. Here each name ends in the only `last` that it has.
fn expect_in_turn(line: Str, first: Str, last: Str) {
  expect not line.char_list().any(c => c is '\u{202a}'..='\u{202e}' | '\u{2066}'..='\u{2069}')
  for rest in line.split_text(last)[1..] {
    if rest.cut_text(first) is (gap, some(_)) {
      expect gap.char_list().any(c => c is 'a'..='z' | '\u{200e}')
    }
  }
}

test "wherever names share a line of text, they're laid out in turn, in any script" {
  set_time_limit(120s)
  (first, last) = each(("א", "ן"), ("ع", "ي"))
  pasted = each("", "\u{202e}", "\u{2067}")
  var book = unruly_book(40, 6)
  for at, pupil in copy book.class.pupils {
    book.class.rename(pupil.id, "{pasted}{first}{at}{last}")
  }

  photograph = photograph_of(book.class, 7)
  notes = seating_notes(photograph, book.class.pupils)
  lines = caption_in(mounted_print(book, photograph)).map(((_, line)) => line)
  expect notes.size > 1 and lines.sum(line => line.count(last)) == 40
  for line in lines + [notes.join(" ")] { expect_in_turn(line, first, last) }
}

// How far each letter advances in Times, in thousandths of the font's size.
const times_capitals = [
  722, 667, 667, 722, 611, 556, 722, 722, 333, 389, 722, 611, 889, 722, 722, 556, 722, 667, 556,
  611, 722, 722, 944, 722, 722, 611,
]

const times_small = [
  444, 500, 444, 500, 444, 333, 500, 500, 278, 278, 500, 278, 778, 500, 500, 500, 500, 333, 389,
  278, 500, 500, 722, 500, 500, 444,
]

fn advance_in_times(c: Char) -> Int {
  match c {
    'A'..='Z' => times_capitals[Int(c) - 65]
    'a'..='z' => times_small[Int(c) - 97]
    '0'..='9' => 500
    ' ' | ',' | ':' => 250
    ';' => 278
    '\u{200e}' => 0
    'ш' => 770
    'Ш' | 'エ' => 1009
    else => panic("{c} hasn't been measured")
  }
}

fn width_in_times(text: Str) -> Int { text.char_list().sum(advance_in_times) * 24 / 1000 }

fn expect_on_the_card(book: Yearbook, photograph: Photograph) {
  lines = caption_lines(book, photograph)
  for line in lines {
    // Bold is less than a tenth wider.
    start = if line.label is some(label) { width_in_times(label) * 11 / 10 } else { run_on_indent }
    expect start + width_in_times(line.names) <= line.width() <= 1600
  }
}

test "names in capitals stay on the card" {
  var book = Yearbook { class: Class(40, 2) }
  for id in 0..40 { book.class.rename(id, "EMMA WOODHOUSE {id}") }
  expect_on_the_card(book, photograph_of(book.class, 30))
}

test "names with commas stay on the card, and a row that runs on keeps its semicolons" {
  var book = Yearbook { class: Class(40, 2) }
  for id in 0..40 { book.class.rename(id, "WOODHOUSE, EMMA {id}") }
  photograph = photograph_of(book.class, 30)
  expect_on_the_card(book, photograph)
  lines = caption_in(mounted_print(book, photograph)).map(((_, line)) => line)
  expect lines.size > 4 and lines.sum(line => line.count(";")) == 36
}

test "a saved caption stays on the card, however wide its letters and long its names" {
  set_time_limit(120s)
  var book = Yearbook { class: Class(40, 2) }
  photograph = photograph_of(book.class, 30)
  for letter in "ABCDEFGHIJKLMNOPQRSTUVWXYZabcdefghijklmnopqrstuvwxyzшШエ".chars {
    for length in [7, 12, 19, 30] {
      for id in 0..40 { book.class.rename(id, "{"{letter}".repeat(length)}{id}") }
      expect_on_the_card(book, photograph)
    }
  }
}

test "in a saved caption, rows begin at one margin, and a line that runs on is indented" {
  var book = Yearbook { class: Class(40, 2) }
  for id in 0..40 { book.class.rename(id, "Maximiliana Featherstonehaugh {id}") }
  lines = caption_in(mounted_print(book, photograph_of(book.class, 30)))
  margin = lines[0].0
  expect lines.size > 8 and 40.0 <= margin < 200.0
  for (x, line) in lines {
    expect x - margin == if line.contains("from left:") { 0.0 } else { 72.0 }
  }
}

test "the first class keeps its names, and its photographs at 7 and 80" {
  book = Yearbook()
  prints = [7, 80].map(age => mounted_print(book, photograph_of(book.class, Age(age))))
  expect prints.map(it => crc.crc32(0, it).hex(8)) == ["0f3d5f30", "d05f062c"]
}
