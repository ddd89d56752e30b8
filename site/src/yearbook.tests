import crc
import ./draw/hair { hair_color }
import ./draw/head { Head }
import ./draw/ink { strokes }
import ./draw/portrait { Portrait }
import ./draw/trimmings { bristles_a_side }
import ./fixtures { wilf }
import ./life/aging { looks_at }
import ./life/story { story_of }
import ./life/style { style_at }
import ./life/years { Reunion, oldest, reunion_of }
import ./rules/plots
import ./rules/pupil { Nature }
import ./rules/ranges { Feature, Ranges, Span }

// A save holds seeds, and not faces. The tests below pin whom those seeds stood for in the first
// release. If one fails, the people in everybody's saved class have changed, even the locked ones.
// So don't just paste in the new answer: give Nature a field that says which way it's worked out.

const first_save = """
  \{"class": \{
    "pupils": [
      \{"id": 0, "name": "Willa Fenwick", "is_locked": false, "notes": "",
        "nature": \{"seed": 696845864, "sex": "girl", "ranges": \{}}},
      \{"id": 1, "name": "Tom Eyre", "is_locked": true, "notes": "The narrator?",
        "nature": \{"seed": 2408398155, "sex": "boy", "ranges": \{"skin": \{"low": 0, "high": 35}}}},
      \{"id": 2, "name": "Elias Drabble", "is_locked": false, "notes": "",
        "nature": \{"seed": 2362668421, "sex": "boy", "ranges": \{}}},
      \{"id": 5, "name": "Mabel Fairlie", "is_locked": false, "notes": "",
        "nature": \{"seed": 3736530437, "sex": "girl", "ranges": \{}}}
    ],
    "ranges": \{}, "intake": "mixed", "next_id": 6
  }, "school": "St Brigid's", "first_year": 1921}
  """

fn at_a_glance(nature: Nature, age: Age) -> Text {
  head = Head(looks_at(nature, age))
  (skin, hair) = (head.skin.color().rgba >> 8, hair_color(head).color().rgba >> 8)
  "{head.looks.height_cm.to_fixed(1)} cm, skin #{skin.hex(6)}, hair #{hair.hex(6)}"
}

test "a pupil who was saved has the same coloring, growth and story" {
  book = json.try_decode<Yearbook>(first_save) else panic("an old save can be read")
  tom = book.class.pupils[1]
  expect book.class.ties.is_empty()
  expect book.title(7) == "St Brigid's, 1921" and tom.is_locked and tom.notes == "The narrator?"
  expect [7, 14, 30, 55, 80].map(age => at_a_glance(tom.nature, Age(age))) == [
    "112.8 cm, skin #efc5a5, hair #2a1f1e",
    "138.8 cm, skin #efc5a5, hair #291f1e",
    "166.9 cm, skin #efc5a5, hair #281f1e",
    "166.9 cm, skin #efc5a5, hair #2c2222",
    "158.0 cm, skin #efc5a5, hair #dddcda",
  ]
  story = story_of(tom.plot())
  expect [story.at_seven, story.later, story.secret] == [
    "Knows where the caretaker hides the key.",
    "Takes over the family funeral parlor, and marries the same person twice.",
    "Has put the whole class in a novel.",
  ]
}

// Returns one of a fixed series of people, of whom every third has narrowed ranges.
fn sample(index: Int) -> Nature {
  var narrowed = Ranges {}
  if index % 3 == 0 {
    for at, feature in Feature.all {
      low = (index + at * 5) % 13 * 5
      narrowed.set(feature, Span { low, high: low + 40 })
    }
  }

  sex: pupil.Sex = if index % 2 == 0 { :girl } else { :boy }
  Nature { seed: u32.wrap(index * 2654435761), sex, ranges: narrowed }
}

fn checksum(lines: [Text]) -> Text { crc.crc32(0, lines.join("\n")).hex(8) }

test "every seed has the same story" {
  stories = List.filled_by(1000, index => story_of(plots.from_seed(sample(index))))
  expect checksum(stories.flat_map(it => [it.at_seven, it.later, it.secret])) == "5c23c354"
}

test "every seed has the same height and coloring in each year" {
  lives = List.filled_by(
    100,
    index => List.filled_by(74, year => at_a_glance(sample(index), youngest + year)),
  )
  expect checksum(lives.flat_map(life => life)) == "9fb04707"
}

// Only stubble has been redrawn since. This puts back the one patch that it used to be.
fn as_first_drawn(nature: Nature, age: Age) -> Portrait {
  var portrait = Portrait(nature, age)
  if style_at(nature, reunion_of(age)).whiskers == :stubble {
    tint = portrait.upper_half.find_where(mark => mark.opacity == 0.03) else panic("it has a tint")
    portrait.upper_half[tint].opacity = 0.28
    portrait.upper_half.remove_range(tint + 1, tint + 1 + 2 * bristles_a_side)
  }

  portrait
}

test "a man with stubble measures just what he did, so it moves nobody's seat" {
  set_time_limit(120s)
  for index in 1..20_000 by 2 {
    (nature, age) = (sample(index), Age(20 + index % 61))
    if style_at(nature, reunion_of(age)).whiskers != :stubble { continue }
    expect Portrait(nature, age).figure(0) == as_first_drawn(nature, age).figure(0)
  }
}

test "Wilf's stubble is fine hairs, and hardly tints his skin" {
  (nature, age) = (Yearbook().class.pupils[wilf].nature, Age(each(60, 80)))
  before = as_first_drawn(nature, age).upper_half
  stubble = Portrait(nature, age).upper_half.filter(mark => not before.has(mark))
  expect stubble.size > 100
  expect stubble.all(mark => if mark.fill is none { mark.width < 0.8 } else { mark.opacity < 0.05 })
}

// Each occasion has its own hundred people, who are spread over the years that belong to it.
fn checksum_of_drawings(reunion: Reunion) -> Text {
  ages = List
    .filled_by(oldest - youngest + 1, year => Age(youngest + year))
    .filter(age => reunion_of(age) == reunion)
  checksum(List.filled_by(100, index => {
    nature = sample(Int(reunion) * 100 + index)
    drawing = strokes(as_first_drawn(nature, ages[index % ages.size]).marks(index % 4 < 2))
    checksum(
      drawing.map(
        it => "{it.path} {it.fill.rgba} {it.stroke.rgba} {it.width} {it.opacity.to_fixed(2)}"
      )
    )
  }))
}

test "every seed is drawn with the same face, hair, clothes and pose" {
  set_time_limit(120s)
  expect Reunion.all.map(checksum_of_drawings) == [
    "d1ebfe7b", "dbb1683a", "7cc057a2", "1adf4a20", "856f4a93", "415ce3ad", "26eb1012", "0286e911",
    "5cb1d66b",
  ]
}
