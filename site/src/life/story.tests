import ../rules/plots { line_count, turn_count }

test "there's a different line for every number" {
  for lines in [childhoods, callings, secrets] {
    expect lines.size == line_count and Set.of(lines).size == line_count
  }

  expect turns.size == turn_count
}

test "a calling runs up to the first comma, and the other lines are sentences" {
  expect callings.all(line => not line.has(',') and not line.ends_with("."))
  expect (childhoods + turns + secrets).all(line => line.ends_with("."))
}

// Returns the childhood, the calling and the secret, as she would read them.
pub fn own_lines(story: Story) -> List<Text> {
  [story.at_seven, story.later.cut(',').0, story.secret]
}
