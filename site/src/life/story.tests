import crc
import ../rules/plots { line_count, turn_count }

test "there's a different line for every number" {
  for lines in [childhoods, callings, secrets] {
    expect lines.size == line_count and Set.of(lines).size == line_count
  }

  expect turns.size == turn_count
}

// A save has the numbers of its lines. If this fails, pupils that she has saved have other stories.
test "every number stands for the line that it always has" {
  lines = childhoods[..64] + callings[..64] + turns[..14] + secrets[..64]
  expect crc.crc32(0, lines.join("\n")).hex(8) == "e1532e04"
}

test "a calling runs up to the first comma, and the other lines are sentences" {
  expect callings.all(line => not line.has(',') and not line.ends_with("."))
  expect (childhoods + turns + secrets).all(line => line.ends_with("."))
}

// Returns the childhood, the calling and the secret, as she would read them.
pub fn own_lines(story: Story) -> List<Text> {
  [story.at_seven, story.later.cut(',').0, story.secret]
}

// Reads the stories back from a cast list, in the order of the register.
pub fn stories_in(cast: Str) -> List<Story> {
  entries = cast.split_text("\n\n").list()
  entries[1..].map(entry => {
    lines = entry.lines()
    Story {
      at_seven: lines[1].strip_prefix("At seven: ") else panic("it's the first line"),
      later: lines[2].strip_prefix("Later: ") else panic("it's the second line"),
      secret: lines[3].strip_prefix("Secret: ") else panic("it's the third line"),
    }
  })
}

// Counts the different childhoods, callings and secrets.
pub fn variety(stories: [Story]) -> List<Int> {
  [0, 1, 2].map(part => Set.of(stories.map(story => own_lines(story)[part])).size)
}
