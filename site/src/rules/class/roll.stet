// Who comes and goes: the first class, rerolls, the size and the intake.
part of class

// The first class had its stories before they were kept apart, so only their repeats are replaced.
pub fn Class.new(size: ClassSize, luck: u32) -> Class {
  claim result.pupils.size == size
  claim every at, pupil in result.pupils {
    every earlier in result.pupils[..at] { not pupil.plot().shares_a_line_with(earlier.plot()) }
  }

  spec seeded = result.pupils.map(pupil => plots.from_seed(pupil.nature))
  claim every at, pupil in result.pupils { pupil.plot().has_kept(seeded[at], seeded[..at]) }

  var pupils = List<Pupil>()
  for id in 0..size { pupils.push(newcomer(id, luck, pupils, Ranges {}, :mixed)) }
  own_plots = plots.without_repeats(pupils.map(pupil => pupil.nature))
  for at, plot in own_plots { pupils[at].given_plot = plot }

  Class { pupils, next_id: size }
}

// Invents somebody who fits the ranges and the intake. The same luck gives each id its own person.
fn newcomer(
  id: Int,
  luck: u32,
  pupils: [Pupil],
  ranges: Ranges,
  intake: Intake,
  left: [Name] = [],
) -> Pupil {
  claim result.id == id and not result.is_locked and result.notes == ""
  claim result.nature.ranges == ranges and intake.admits(result.nature.sex)
  claim every pupil in pupils { pupil.name != result.name }
  claim not left.has(result.name)
  claim every pupil in pupils { not result.plot().shares_a_line_with(pupil.plot()) }

  var rng = random.stream(luck, id)
  coin: Sex = if rng.chance(0.5) { :girl } else { :boy }
  sex: Sex = match intake {
    :girls => :girl
    :boys => :boy
    :mixed => coin
  }

  nature = Nature { seed: u32.wrap(rng.next()), sex, ranges }
  Pupil {
    id,
    name: names.invent(nature, pupils.map(pupil => pupil.name), left),
    nature,
    given_plot: plots.invent(nature, pupils.map(pupil => pupil.plot())),
  }
}

// They fit the ranges and the intake, and have nothing of anybody who came before them. No
// classmate has their childhood, their calling or their secret.
spec fn Class.is_newcomer(self, pupil: Pupil) -> Bool {
  pupil.nature.ranges == @ranges
    and @intake.admits(pupil.nature.sex)
    and not pupil.is_locked
    and pupil.notes == ""
    and every other in @pupils {
      other.id == pupil.id or not pupil.plot().shares_a_line_with(other.plot())
    }
}

// Just those ties are left whose pupils are both still here, exactly as they were. A newcomer may
// have a leaver's id, but never their name.
spec fn Class.has_kept_ties(self, before: Class) -> Bool {
  every tie: Tie {
    @ties.has(tie)
      == (before.ties.has(tie)
        and every at, was in before.pupils { not tie.has(was.id) or @pupils[at] == was })
  }
}

// The newcomer takes over the leaver's place on the register and their id, but not their ties.
fn Class.put_newcomer(edit self, at: Int, luck: u32, intake: Intake, left: [Name]) {
  id = @pupils[at].id
  @pupils[at] = newcomer(id, luck, @pupils, @ranges, intake, left: left)
  @ties.retain(tie => not tie.has(id))
}

// Puts somebody new in place of each chosen pupil who isn't locked.
pub fn Class.reroll(edit self, chosen: [Int], luck: u32) {
  claim @pupils.size == old @pupils.size and @ranges == old @ranges and @intake == old @intake
  claim every at, before in old @pupils {
    if chosen.has(before.id) and not before.is_locked {
      @pupils[at].id == before.id and @pupils[at].name != before.name and @is_newcomer(@pupils[at])
    } else {
      @pupils[at] == before
    }
  }

  claim @has_kept_ties(old self)

  left = @pupils.map(pupil => pupil.name)
  for at in 0..@pupils.size {
    if chosen.has(@pupils[at].id) and not @pupils[at].is_locked {
      @put_newcomer(at, luck, @intake, left)
    }
  }
}

// The latest arrivals leave first. Locked pupils never do, so the class may stay larger than asked.
pub fn Class.resize(edit self, size: ClassSize, luck: u32) {
  claim @pupils.size == max(size, (old @pupils).count(pupil => pupil.is_locked))
  claim @ranges == old @ranges and @intake == old @intake
  claim every pupil in old @pupils {
    if pupil.is_locked { @pupils.has(pupil) }
  }

  claim if size >= old @pupils.size { @pupils[..old @pupils.size] == old @pupils }
  claim if size <= old @pupils.size {
    every pupil in @pupils { (old @pupils).has(pupil) }
  }

  claim every at in (old @pupils.size)..@pupils.size { @is_newcomer(@pupils[at]) }
  claim every tie: Tie {
    @ties.has(tie)
      == ((old @ties).has(tie) and has_id(@pupils, tie.first) and has_id(@pupils, tie.second))
  }

  while @pupils.size > size {
    last_unlocked = @pupils.find_last_where(pupil => not pupil.is_locked) else break
    leaver = @pupils.remove(last_unlocked)
    @ties.retain(tie => not tie.has(leaver.id))
  }

  while @pupils.size < size {
    @pupils.push(newcomer(@next_id, luck, @pupils, @ranges, @intake))
    @next_id += 1
  }
}

// Those whom the new intake doesn't admit are rerolled, unless they're locked. When a school for
// one sex goes mixed, the other gets half the places, as far as the locks allow.
pub fn Class.set_intake(edit self, intake: Intake, luck: u32) {
  claim @intake == intake and @pupils.size == old @pupils.size and @ranges == old @ranges
  claim every at, before in old @pupils {
    if before.is_locked { @pupils[at] == before }
  }

  claim if intake != :mixed or old @intake == :mixed {
    every at, before in old @pupils {
      if before.is_locked or intake.admits(before.nature.sex) {
        @pupils[at] == before
      } else {
        @is_newcomer(@pupils[at])
      }
    }
  }

  claim if intake == :mixed and old @intake == :girls { @is_mixed_from(old @pupils, :boy) }
  claim if intake == :mixed and old @intake == :boys { @is_mixed_from(old @pupils, :girl) }
  claim @has_kept_ties(old self)

  match (replace(edit @intake, intake), intake) {
    (:girls, :mixed) => @bring_in(:boy, luck)
    (:boys, :mixed) => @bring_in(:girl, luck)
    else => {
      leavers = @pupils.filter(pupil => not intake.admits(pupil.nature.sex))
      @reroll(leavers.map(pupil => pupil.id), luck)
    }
  }
}

// Each row follows the register, so who goes is left to chance, or the newcomers would sit
// together.
fn Class.bring_in(edit self, sex: Sex, luck: u32) {
  require @intake == :mixed
  claim @pupils.size == old @pupils.size and @ranges == old @ranges and @intake == old @intake
  claim @is_mixed_from(old @pupils, sex)
  claim @has_kept_ties(old self)

  left = @pupils.map(pupil => pupil.name)
  only: Intake = if sex == :girl { :girls } else { :boys }

  // No pupil has this id, so these throws are nobody's face.
  var rng = random.stream(luck, @next_id)
  while @pupils.count(pupil => pupil.nature.sex == sex) < @pupils.size / 2 {
    invariant @pupils.size == old @pupils.size and @has_made_way(old @pupils, sex)
    invariant most_of(@pupils, sex) == most_of(old @pupils, sex)
    invariant count_of(old @pupils, sex)
      <= count_of(@pupils, sex)
      <= max(count_of(old @pupils, sex), @pupils.size / 2)

    could_go = @pupils.filter(pupil => pupil.nature.sex != sex and not pupil.is_locked)
    leaver = rng.choice(could_go) else break
    at = @pupils.find(leaver) else panic("they were picked from the class")
    @put_newcomer(at, luck, only, left)
  }
}

spec fn count_of(pupils: [Pupil], sex: Sex) -> Int {
  pupils.count(pupil => pupil.nature.sex == sex)
}

// How many there would be of this sex, if everyone else who's unlocked made way.
spec fn most_of(pupils: [Pupil], sex: Sex) -> Int {
  pupils.count(pupil => pupil.nature.sex == sex or not pupil.is_locked)
}

// The only change is that unlocked pupils of the other sex have made way for newcomers of this one.
spec fn Class.has_made_way(self, before: [Pupil], sex: Sex) -> Bool {
  every at, was in before {
    now = @pupils[at]
    could_go = was.nature.sex != sex and not was.is_locked
    now == was or (could_go and now.nature.sex == sex and @is_newcomer(now))
  }
}

// Just enough have made way for this sex to have half the places, or as near as the locks allow.
spec fn Class.is_mixed_from(self, before: [Pupil], sex: Sex) -> Bool {
  wanted = min(before.size / 2, most_of(before, sex))
  @has_made_way(before, sex) and count_of(@pupils, sex) == max(count_of(before, sex), wanted)
}
