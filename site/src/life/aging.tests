import ./years { oldest, youngest }

test "the years only go one way" (nature: Nature) {
  for age in youngest..oldest {
    (now, next) = (looks_at(nature, age), looks_at(nature, age + 1))
    expect next.genes == now.genes
    expect next.maturity >= now.maturity and next.wrinkles >= now.wrinkles
    expect next.gray >= now.gray and next.baldness >= now.baldness and next.sag >= now.sag
    expect next.has_glasses or not now.has_glasses
    expect if age < 55 { next.height_cm >= now.height_cm } else { next.height_cm < now.height_cm }
  }
}

test "everyone begins as a child and ends old" (nature: Nature) {
  (child, elder) = (looks_at(nature, 7), looks_at(nature, 80))
  expect 105.0 < child.height_cm < 140.0 and 140.0 < elder.height_cm < 190.0
  expect child.maturity == 0.0 and child.wrinkles == 0.0 and child.gray == 0.0
  expect elder.wrinkles >= 0.7 and elder.gray > 0.8
}

test "at fifty, people are at different points on their paths" {
  men = List.filled_by(40, seed => looks_at(Nature { seed: u32(seed), sex: :boy }, 50))
  expect men.any(man => man.gray == 0.0) and men.any(man => man.gray > 0.7)
  expect men.any(man => man.baldness == 0.0) and men.any(man => man.baldness > 0.7)
  expect men.any(man => man.wrinkles < 0.15) and men.any(man => man.wrinkles > 0.35)
}
