// The tests' own ways of reading what the program has made.
import ./draw/curve { Point, segments }
import ./draw/ink { Mark }
import ./life/story { Story }
import ./rules/sight { Outline }

// Returns the text between `start` and the next `end`.
pub fn between(text: Str, start: Str, end: Str) -> Str {
  rest = text.cut_text(start).1 else panic("there's no {start}")
  rest.cut_text(end).0
}

pub fn numbers_in(text: Str) -> List<F64> {
  text.words().list().map(word => word.to_float() else panic("{word} isn't a number"))
}

// Returns where each line of a saved photograph's caption begins, and its words.
pub fn caption_in(file: Str) -> List<(F64, Text)> {
  plain = file.replace("<tspan font-weight='bold'>", "").replace("</tspan>", "")
  plain.split_text("<text text-anchor='start'")
    .list()[1..]
    .map(tag => (numbers_in(between(tag, " x='", "'"))[0], Text(between(tag, ">", "<"))))
}

// Reads the stories back from a cast list, in the order of the register.
pub fn stories_in(cast: Str) -> List<Story> {
  entries = cast.split_text("\n\n").list()
  entries[1..].map(entry => {
    lines = entry.lines()
    Story {
      at_seven: lines[1].strip_prefix("At seven: ") else panic("it's the first line"),
      later: lines[2].strip_prefix("Later: ") else panic("it's the second line"),
      secret: lines[3].strip_prefix("Secret: ") else panic("it's the third line"),
    }
  })
}

// Returns the childhood, the calling and the secret, as she would read them.
pub fn own_lines(story: Story) -> List<Text> {
  [story.at_seven, story.later.cut(',').0, story.secret]
}

// Counts the different childhoods, callings and secrets.
pub fn variety(stories: [Story]) -> List<Int> {
  [0, 1, 2].map(part => Set.of(stories.map(story => own_lines(story)[part])).size)
}

// Returns points on the edge of the ink, found in another way than `measure` finds them.
pub fn ink_of(marks: [Mark]) -> List<Point> {
  var points = List<Point>()
  for mark in marks {
    pen = mark.width / 2.0
    for segment in segments(mark.points, mark.is_closed) {
      for step in 0..=7 {
        point = segment.point(F64(step) / 7.0)
        points.extend([point.moved(-pen, -pen), point.moved(pen, -pen), point.moved(0.0, pen)])
      }
    }
  }

  points
}

pub fn is_within(outline: Outline, point: Point) -> Bool {
  outline.columns.any(it => F64(it.left) <= point.x <= F64(it.right) and -point.y <= F64(it.top))
}
