// Who is in the class, and every way in which that can change.
import json { Json }
import random
import ./names { NameRefusal, as_read, tidied }
import ./plots
import ./pupil { Name, Nature, Pupil, Sex, longest_name }
import ./ranges { Feature, Ranges, Span }
import ./ties { Tie, TieRefusal, age_of_marriage, have_no_clash }

pub const smallest_class = 4
pub const largest_class = 40

pub type ClassSize = Int where smallest_class <= it <= largest_class

pub table Intake | label: Str {
  girls          | "Girls"
  mixed          | "Mixed"
  boys           | "Boys"
}

pub Intake is Json

pub table Intake.admits(self, sex: Sex) -> Bool {
  :girls | :boy  => false
  :boys  | :girl => false
  _      | _     => true
}

expect Intake.all.map(it => [it.admits(:girl), it.admits(:boy)])
  == [[true, false], [true, true], [false, true]]

pub type Class {
  pub readonly pupils: List<Pupil>,
  pub readonly ranges: Ranges = Ranges {},
  pub readonly intake: Intake = :mixed,
  pub readonly ties: List<Tie> = [],
  next_id: Int,
}
  claim smallest_class <= @pupils.size <= largest_class
  // Nobody is on the register twice, and no two people share a name.
  // allow(slow-guard): The claim above keeps the list short.
  claim every later in 0..@pupils.size {
    every earlier in 0..later {
      @pupils[earlier].id != @pupils[later].id and @pupils[earlier].name != @pupils[later].name
    }
  }
  claim every pupil in @pupils { pupil.id < @next_id }
  // Every tie joins two different pupils who are in the class, and no two ties clash.
  // allow(slow-guard): The inner loop is over 40 pupils at most.
  claim every tie in @ties {
    tie.is_sound() and has_id(@pupils, tie.first) and has_id(@pupils, tie.second)
  }
  claim have_no_clash(@ties)

pub Class is Json

// The first class had its stories before they were kept apart, so only their repeats are replaced.
pub fn Class.new(size: ClassSize, luck: u32) -> Class {
  claim result.pupils.size == size
  claim every at, pupil in result.pupils {
    every earlier in result.pupils[..at] { not pupil.plot().shares_a_line_with(earlier.plot()) }
  }

  spec seeded = result.pupils.map(pupil => plots.from_seed(pupil.nature))
  claim every at, pupil in result.pupils { pupil.plot().has_kept(seeded[at], seeded[..at]) }

  var pupils = List<Pupil>()
  for id in 0..size { pupils.push(newcomer(id, luck, pupils, Ranges {}, :mixed)) }
  own_plots = plots.without_repeats(pupils.map(pupil => pupil.nature))
  for at, plot in own_plots { pupils[at].given_plot = plot }

  Class { pupils, next_id: size }
}

fn has_id(pupils: [Pupil], id: Int) -> Bool { pupils.any(pupil => pupil.id == id) }

// Returns their position on the register.
pub fn Class.position_of(self, id: Int) -> Int {
  claim 0 <= result < @pupils.size and @pupils[result].id == id

  @pupils.find_where(pupil => pupil.id == id) else panic("they're in the class")
}

pub fn Class.pupil(self, id: Int) -> read Pupil { @pupils[@position_of(id)] }

pub fn Class.locked_count(self) -> Int { @pupils.count(pupil => pupil.is_locked) }

// What goes between two names, in every row of every caption.
pub fn Class.separator(self) -> Char {
  claim result == ',' or result == ';'
  claim (result == ';') == (any pupil in @pupils { pupil.name.has(',') })

  // It's never inside a name, unless that was saved with a semicolon before those were refused.
  claim every pupil in @pupils { pupil.name.has(';') or not pupil.name.has(u8(result)) }

  if @pupils.any(pupil => pupil.name.has(',')) { ';' } else { ',' }
}

// They fit the ranges and the intake, and have nothing of anybody who came before them. No
// classmate has their childhood, their calling or their secret.
spec fn Class.is_newcomer(self, pupil: Pupil) -> Bool {
  pupil.nature.ranges == @ranges
    and @intake.admits(pupil.nature.sex)
    and not pupil.is_locked
    and pupil.notes == ""
    and every other in @pupils {
      other.id == pupil.id or not pupil.plot().shares_a_line_with(other.plot())
    }
}

spec fn count_of(pupils: [Pupil], sex: Sex) -> Int {
  pupils.count(pupil => pupil.nature.sex == sex)
}

// How many there would be of this sex, if everyone else who's unlocked made way.
spec fn most_of(pupils: [Pupil], sex: Sex) -> Int {
  pupils.count(pupil => pupil.nature.sex == sex or not pupil.is_locked)
}

// The only change is that unlocked pupils of the other sex have made way for newcomers of this one.
spec fn Class.has_made_way(self, before: [Pupil], sex: Sex) -> Bool {
  every at, was in before {
    now = @pupils[at]
    could_go = was.nature.sex != sex and not was.is_locked
    now == was or (could_go and now.nature.sex == sex and @is_newcomer(now))
  }
}

// Just enough have made way for this sex to have half the places, or as near as the locks allow.
spec fn Class.is_mixed_from(self, before: [Pupil], sex: Sex) -> Bool {
  wanted = min(before.size / 2, most_of(before, sex))
  @has_made_way(before, sex) and count_of(@pupils, sex) == max(count_of(before, sex), wanted)
}

// Invents somebody who fits the ranges and the intake. The same luck gives each id its own person.
fn newcomer(
  id: Int,
  luck: u32,
  pupils: [Pupil],
  ranges: Ranges,
  intake: Intake,
  left: [Name] = [],
) -> Pupil {
  claim result.id == id and not result.is_locked and result.notes == ""
  claim result.nature.ranges == ranges and intake.admits(result.nature.sex)
  claim every pupil in pupils { pupil.name != result.name }
  claim not left.has(result.name)
  claim every pupil in pupils { not result.plot().shares_a_line_with(pupil.plot()) }

  var rng = random.stream(luck, id)
  coin: Sex = if rng.chance(0.5) { :girl } else { :boy }
  sex: Sex = match intake {
    :girls => :girl
    :boys => :boy
    :mixed => coin
  }

  nature = Nature { seed: u32.wrap(rng.next()), sex, ranges }
  Pupil {
    id,
    name: names.invent(nature, pupils.map(pupil => pupil.name), left),
    nature,
    given_plot: plots.invent(nature, pupils.map(pupil => pupil.plot())),
  }
}

// Just those ties are left whose pupils are both still here, exactly as they were. A newcomer may
// have a leaver's id, but never their name.
spec fn Class.has_kept_ties(self, before: Class) -> Bool {
  every tie: Tie {
    @ties.has(tie)
      == (before.ties.has(tie)
        and every at, was in before.pupils { not tie.has(was.id) or @pupils[at] == was })
  }
}

// Puts somebody new in place of each chosen pupil who isn't locked.
pub fn Class.reroll(edit self, chosen: [Int], luck: u32) {
  claim @pupils.size == old @pupils.size and @ranges == old @ranges and @intake == old @intake
  claim every at, before in old @pupils {
    if chosen.has(before.id) and not before.is_locked {
      @pupils[at].id == before.id and @pupils[at].name != before.name and @is_newcomer(@pupils[at])
    } else {
      @pupils[at] == before
    }
  }

  claim @has_kept_ties(old self)

  left = @pupils.map(pupil => pupil.name)
  for at in 0..@pupils.size {
    id = @pupils[at].id
    if chosen.has(id) and not @pupils[at].is_locked {
      @pupils[at] = newcomer(id, luck, @pupils, @ranges, @intake, left: left)
      @ties.retain(tie => not tie.has(id))
    }
  }
}

// The latest arrivals leave first. Locked pupils never do, so the class may stay larger than asked.
pub fn Class.resize(edit self, size: ClassSize, luck: u32) {
  claim @pupils.size == max(size, (old @pupils).count(pupil => pupil.is_locked))
  claim @ranges == old @ranges and @intake == old @intake
  claim every pupil in old @pupils {
    if pupil.is_locked { @pupils.has(pupil) }
  }

  claim if size >= old @pupils.size { @pupils[..old @pupils.size] == old @pupils }
  claim if size <= old @pupils.size {
    every pupil in @pupils { (old @pupils).has(pupil) }
  }

  claim every at in (old @pupils.size)..@pupils.size { @is_newcomer(@pupils[at]) }
  claim every tie: Tie {
    @ties.has(tie)
      == ((old @ties).has(tie) and has_id(@pupils, tie.first) and has_id(@pupils, tie.second))
  }

  while @pupils.size > size {
    last_unlocked = @pupils.find_last_where(pupil => not pupil.is_locked) else break
    leaver = @pupils.remove(last_unlocked)
    @ties.retain(tie => not tie.has(leaver.id))
  }

  while @pupils.size < size {
    @pupils.push(newcomer(@next_id, luck, @pupils, @ranges, @intake))
    @next_id += 1
  }
}

pub fn Class.set_locked(edit self, id: Int, is_locked: Bool) {
  claim @pupils == (old @pupils).map(it => if it.id == id { Pupil { ..it, is_locked } } else { it })
  claim @ranges == old @ranges and @intake == old @intake and @ties == old @ties

  at = @pupils.find_where(pupil => pupil.id == id) else return
  @pupils[at].is_locked = is_locked
}

// Everyone who isn't locked stays the same person, with that one feature moved into the new span.
pub fn Class.set_range(edit self, feature: Feature, span: Span) {
  claim @ranges.is_moved_from(old @ranges, feature, span)
  claim @pupils.size == old @pupils.size and @intake == old @intake and @ties == old @ties
  claim every at, before in old @pupils {
    ranges = @pupils[at].nature.ranges
    if before.is_locked {
      @pupils[at] == before
    } else {
      @pupils[at] == Pupil { ..before, nature: Nature { ..before.nature, ranges } }
        and ranges.is_moved_from(before.nature.ranges, feature, span)
    }
  }

  @ranges.set(feature, span)
  for edit pupil in @pupils {
    if not pupil.is_locked { pupil.nature.ranges.set(feature, span) }
  }
}

// Those whom the new intake doesn't admit are rerolled, unless they're locked. When a school for
// one sex goes mixed, the other gets half the places, as far as the locks allow.
pub fn Class.set_intake(edit self, intake: Intake, luck: u32) {
  claim @intake == intake and @pupils.size == old @pupils.size and @ranges == old @ranges
  claim every at, before in old @pupils {
    if before.is_locked { @pupils[at] == before }
  }

  claim if intake != :mixed or old @intake == :mixed {
    every at, before in old @pupils {
      if before.is_locked or intake.admits(before.nature.sex) {
        @pupils[at] == before
      } else {
        @is_newcomer(@pupils[at])
      }
    }
  }

  claim if intake == :mixed and old @intake == :girls { @is_mixed_from(old @pupils, :boy) }
  claim if intake == :mixed and old @intake == :boys { @is_mixed_from(old @pupils, :girl) }
  claim @has_kept_ties(old self)

  match (replace(edit @intake, intake), intake) {
    (:girls, :mixed) => @bring_in(:boy, luck)
    (:boys, :mixed) => @bring_in(:girl, luck)
    else => {
      leavers = @pupils.filter(pupil => not intake.admits(pupil.nature.sex))
      @reroll(leavers.map(pupil => pupil.id), luck)
    }
  }
}

// Each row follows the register, so who goes is left to chance, or the newcomers would sit
// together.
fn Class.bring_in(edit self, sex: Sex, luck: u32) {
  require @intake == :mixed
  claim @pupils.size == old @pupils.size and @ranges == old @ranges and @intake == old @intake
  claim @is_mixed_from(old @pupils, sex)
  claim @has_kept_ties(old self)

  left = @pupils.map(pupil => pupil.name)
  only: Intake = if sex == :girl { :girls } else { :boys }

  // No pupil has this id, so these throws are nobody's face.
  var rng = random.stream(luck, @next_id)
  while @pupils.count(pupil => pupil.nature.sex == sex) < @pupils.size / 2 {
    invariant @pupils.size == old @pupils.size and @has_made_way(old @pupils, sex)
    invariant most_of(@pupils, sex) == most_of(old @pupils, sex)
    invariant count_of(old @pupils, sex)
      <= count_of(@pupils, sex)
      <= max(count_of(old @pupils, sex), @pupils.size / 2)

    could_go = @pupils.filter(pupil => pupil.nature.sex != sex and not pupil.is_locked)
    leaver = rng.choice(could_go) else break
    at = @pupils.find(leaver) else panic("they were picked from the class")
    @pupils[at] = newcomer(leaver.id, luck, @pupils, @ranges, only, left: left)
    @ties.retain(tie => not tie.has(leaver.id))
  }
}

// They have the same pupils in the same order, whatever their ids, and the same ranges and intake.
// They have the same ties too, between the same people.
pub spec fn Class.is_same_as(self, other: Class) -> Bool {
  @pupils.size == other.pupils.size
    and @ranges == other.ranges
    and @intake == other.intake
    and (every at, pupil in @pupils { pupil == Pupil { ..other.pupils[at], id: pupil.id } })
    and @ties.size == other.ties.size
    and every index, tie in @ties {
      theirs = other.ties[index]
      tie == Tie { ..theirs, first: tie.first, second: tie.second } and every at, pupil in @pupils {
        (tie.first == pupil.id) == (theirs.first == other.pupils[at].id)
          and (tie.second == pupil.id) == (theirs.second == other.pupils[at].id)
      }
    }
}

// Returns the other class, with ids that go on from this one's. So none of its pupils is taken for
// whoever was picked out, and a huge id in a file can't overflow when the class next grows.
pub fn Class.replaced_by(self, other: Class) -> Class {
  claim result.is_same_as(other)
  claim every pupil in result.pupils {
    every before in @pupils { pupil.id != before.id }
  }

  size = other.pupils.size
  pupils = List.filled_by(size, at => Pupil { ..other.pupils[at], id: @next_id + at })
  renumbered = other.ties.map(tie => Tie {
    ..tie,
    first: pupils[other.position_of(tie.first)].id,
    second: pupils[other.position_of(tie.second)].id,
  })

  Class { ..other, pupils, ties: renumbered, next_id: @next_id + size }
}

// Whoever she renames or writes about is locked, so that a reroll can't throw her work away.
pub fn Class.rename(edit self, id: Int, typed: Str) {
  spec wanted = tidied(typed)
  spec is_free = every other in old @pupils {
    other.id == id or as_read(other.name) != as_read(wanted)
  }

  spec is_own = any pupil in old @pupils { pupil.id == id and tidied(pupil.name) == wanted }

  claim if (old @pupils).any(pupil => pupil.id == id) {
    succeeds
      == (not as_read(wanted).is_blank()
        and 1 <= wanted.char_count() <= longest_name
        and is_free
        and (is_own or not wanted.has(';')))
  }

  claim if fails { identical(self, old self) }
  claim @ties == old @ties
  claim @pupils.size == old @pupils.size and @ranges == old @ranges and @intake == old @intake
  claim every at, before in old @pupils {
    if succeeds and before.id == id and before.name != wanted {
      @pupils[at].name == wanted
        and @pupils[at] == Pupil { ..before, name: @pupils[at].name, is_locked: true }
    } else {
      @pupils[at] == before
    }
  }

  at = @pupils.find_where(pupil => pupil.id == id) else return
  text = tidied(typed)
  reading = as_read(text)
  if reading.is_blank() { fail NameRefusal.blank }
  name = Name.of(text) else fail NameRefusal.too_long
  if text.has(';') and text != tidied(@pupils[at].name) { fail NameRefusal.semicolon }
  if @pupils.any(other => other.id != id and as_read(other.name) == reading) {
    fail NameRefusal.taken
  }

  if name == @pupils[at].name { return }
  @pupils[at] = Pupil { ..@pupils[at], name, is_locked: true }
}

// Returns why `rename` would refuse this name, if it would.
pub fn Class.refusal_of(self, id: Int, typed: Str) -> NameRefusal? {
  var trial = copy self
  trial.rename(id, typed) catch refusal { return refusal }
  none
}

pub fn Class.set_notes(edit self, id: Int, notes: Str) {
  claim @ties == old @ties
  claim @pupils.size == old @pupils.size and @ranges == old @ranges and @intake == old @intake
  claim every at, before in old @pupils {
    if before.id == id {
      @pupils[at] == Pupil { ..before, notes, is_locked: before.is_locked or not notes.is_blank() }
    } else {
      @pupils[at] == before
    }
  }

  at = @pupils.find_where(pupil => pupil.id == id) else return
  @pupils[at].notes = notes
  if not notes.is_blank() { @pupils[at].is_locked = true }
}

// Returns their ties, earliest first.
pub fn Class.ties_of(self, id: Int) -> List<Tie> {
  claim is_permutation(result, @ties.filter(tie => tie.has(id)))
  claim every at in 1..result.size { result[at - 1].from <= result[at].from }

  @ties.filter(tie => tie.has(id)).sorted_by(tie => (tie.from, tie.to))
}

spec fn is_allowed(tie: Tie, pupils: [Pupil], others: [Tie]) -> Bool {
  tie.is_sound()
    and has_id(pupils, tie.first)
    and has_id(pupils, tie.second)
    and every other in others { not other.clashes_with(tie) }
}

// The tie's two pupils have been locked, and nothing but that and the ties has changed.
spec fn Class.has_locked(self, tie: Tie, before: Class) -> Bool {
  @pupils
      == before.pupils.map(it => if tie.has(it.id) { Pupil { ..it, is_locked: true } } else { it })
    and @ranges == before.ranges
    and @intake == before.intake
}

pub fn Class.add_tie(edit self, tie: Tie) {
  claim succeeds == is_allowed(tie, old @pupils, old @ties)
  claim if fails { identical(self, old self) }
  claim if succeeds { @ties == old @ties + [tie] and @has_locked(tie, old self) }

  if tie.first == tie.second or not has_id(@pupils, tie.first) or not has_id(@pupils, tie.second) {
    fail TieRefusal.not_two_classmates
  }

  if tie.to < tie.from { fail TieRefusal.backward }
  if tie.kind == :married and tie.from < age_of_marriage { fail TieRefusal.too_young }
  if @ties.first_where(it => it.clashes_with(tie)) is some(other) { fail TieRefusal.clash(other) }
  @ties.push(tie)
  @set_locked(tie.first, true)
  @set_locked(tie.second, true)
}

pub fn Class.remove_tie(edit self, tie: Tie) {
  claim @ties == (old @ties).filter(other => other != tie)
  claim @pupils == old @pupils and @ranges == old @ranges and @intake == old @intake

  @ties.retain(other => other != tie)
}

pub fn Class.change_tie(edit self, was: Tie, tie: Tie) {
  spec others = (old @ties).filter(other => other != was)
  claim succeeds == ((old @ties).has(was) and is_allowed(tie, old @pupils, others))
  claim if fails { identical(self, old self) }
  claim if succeeds { @ties == others + [tie] and @has_locked(tie, old self) }

  if not @ties.has(was) { fail TieRefusal.gone }
  var changed = copy self
  changed.remove_tie(was)
  changed.add_tie(tie)
  self = changed
}

// Nobody has two spouses or two best friends at one age, or marries as a child.
pub proof fn has_one_at_a_time(class: Class, id: Int, age: Int, a: Int, b: Int) {
  require 0 <= a < class.ties.size and 0 <= b < class.ties.size

  spec one = class.ties[a]
  spec other = class.ties[b]
  claim if one.has(id) and other.has(id) and one.holds_at(age) and other.holds_at(age) {
    a == b
      or one.kind != other.kind
      or (one.kind == :rivals and one.other_than(id) != other.other_than(id))
  }

  claim if one.kind == :married and one.holds_at(age) { age >= 18 }
}
