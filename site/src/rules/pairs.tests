import ../fixtures {
  barnaby, enid, first_class_with, margot, marriage, ned, pearl, tie, wilf, zora,
}

test "a marriage interrupts a pair of friends, and rivals are never a pair" {
  tied = first_class_with([
    tie(:best_friends, barnaby, wilf, 7, 80),
    marriage,
    tie(:rivals, enid, zora, 7, 80),
  ])

  for age in 7..=80 {
    (first, second) = if 25 <= age <= 49 { (wilf, margot) } else { (barnaby, wilf) }
    expect pairs_at(tied, age) == [Pair { first, second }]
  }
}

test "spouses who are best friends are one pair, known by their places on the register" {
  var tied = first_class_with([marriage, tie(:best_friends, margot, wilf, 7, 80)])
  tied.resize(4, 1)
  expect pairs_at(tied, 30) == [Pair { first: 2, second: 3 }]
}

test "spouses get room first, and then the older tie" {
  tied = first_class_with([
    tie(:best_friends, enid, zora, 9, 80),
    tie(:best_friends, ned, pearl, 8, 80),
    marriage,
  ])

  expect pairs_at(tied, 30).map(pair => pair.first) == [wilf, ned, enid]
}
