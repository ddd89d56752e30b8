import crc
import ../rules/plots { line_count, turn_count }

test "there's a different line for every number" {
  for lines in [childhoods, callings, secrets] {
    expect lines.size == line_count and Set.of(lines).size == line_count
  }

  expect turns.size == turn_count
}

// A save has the numbers of its lines. If this fails, pupils that she has saved have other stories.
test "every number stands for the line that it always has" {
  lines = childhoods[..64] + callings[..64] + turns[..14] + secrets[..64]
  expect crc.crc32(0, lines.join("\n")).hex(8) == "e1532e04"
}

test "a calling runs up to the first comma, and the other lines are sentences" {
  expect callings.all(line => not line.has(',') and not line.ends_with("."))
  expect (childhoods + turns + secrets).all(line => line.ends_with("."))
}
