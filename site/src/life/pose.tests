import ../rules/ranges

fn pranks(low: ranges.Percent, high: ranges.Percent) -> Int {
  limits = ranges.Ranges { mischief: ranges.Span { low, high } }
  people = List.filled_by(100, seed => Nature { seed: u32(seed), sex: :girl, ranges: limits })
  people.count(nature => pose_at(nature, :infants).prank is not none)
}

test "angels play no pranks, and nearly all of the unruly do" {
  expect pranks(0, 0) == 0 and pranks(100, 100) > 80
}
