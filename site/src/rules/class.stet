// The class, and the rules that it always keeps. Only this file and its three parts can change one.
import json { Json }
import random
import ./names { NameRefusal, as_read, tidied }
import ./plots
import ./pupil { Name, Nature, Pupil, Sex, longest_name }
import ./ranges { Feature, Ranges, Span }
import ./ties { Tie, TieRefusal, age_of_marriage, have_no_clash }

part class/naming, class/roll, class/tying

pub const smallest_class = 4
pub const largest_class = 40

pub type ClassSize = Int where smallest_class <= it <= largest_class

pub table Intake | label: Str {
  girls          | "Girls"
  mixed          | "Mixed"
  boys           | "Boys"
}

pub Intake is Json

pub table Intake.admits(self, sex: Sex) -> Bool {
  :girls | :boy  => false
  :boys  | :girl => false
  _      | _     => true
}

expect Intake.all.map(it => [it.admits(:girl), it.admits(:boy)])
  == [[true, false], [true, true], [false, true]]

pub type Class {
  pub readonly pupils: List<Pupil>,
  pub readonly ranges: Ranges = Ranges {},
  pub readonly intake: Intake = :mixed,
  pub readonly ties: List<Tie> = [],
  next_id: Int,
}
  claim smallest_class <= @pupils.size <= largest_class
  // Nobody is on the register twice, and no two people share a name.
  // allow(slow-guard): The claim above keeps the list short.
  claim every later in 0..@pupils.size {
    every earlier in 0..later {
      @pupils[earlier].id != @pupils[later].id and @pupils[earlier].name != @pupils[later].name
    }
  }
  claim every pupil in @pupils { pupil.id < @next_id }
  // Every tie joins two different pupils who are in the class, and no two ties clash.
  // allow(slow-guard): The inner loop is over 40 pupils at most.
  claim every tie in @ties {
    tie.is_sound() and has_id(@pupils, tie.first) and has_id(@pupils, tie.second)
  }
  claim have_no_clash(@ties)

pub Class is Json

fn has_id(pupils: [Pupil], id: Int) -> Bool { pupils.any(pupil => pupil.id == id) }

// Returns their position on the register.
pub fn Class.position_of(self, id: Int) -> Int {
  claim 0 <= result < @pupils.size and @pupils[result].id == id

  @pupils.find_where(pupil => pupil.id == id) else panic("they're in the class")
}

pub fn Class.pupil(self, id: Int) -> read Pupil { @pupils[@position_of(id)] }

pub fn Class.locked_count(self) -> Int { @pupils.count(pupil => pupil.is_locked) }

pub fn Class.set_locked(edit self, id: Int, is_locked: Bool) {
  claim @pupils == (old @pupils).map(it => if it.id == id { Pupil { ..it, is_locked } } else { it })
  claim @ranges == old @ranges and @intake == old @intake and @ties == old @ties

  at = @pupils.find_where(pupil => pupil.id == id) else return
  @pupils[at].is_locked = is_locked
}

pub fn Class.set_notes(edit self, id: Int, notes: Str) {
  claim @ties == old @ties
  claim @pupils.size == old @pupils.size and @ranges == old @ranges and @intake == old @intake
  claim every at, before in old @pupils {
    if before.id == id {
      @pupils[at] == Pupil { ..before, notes, is_locked: before.is_locked or not notes.is_blank() }
    } else {
      @pupils[at] == before
    }
  }

  at = @pupils.find_where(pupil => pupil.id == id) else return
  @pupils[at].notes = notes
  if not notes.is_blank() { @pupils[at].is_locked = true }
}

// Everyone who isn't locked stays the same person, with that one feature moved into the new span.
pub fn Class.set_range(edit self, feature: Feature, span: Span) {
  claim @ranges.is_moved_from(old @ranges, feature, span)
  claim @pupils.size == old @pupils.size and @intake == old @intake and @ties == old @ties
  claim every at, before in old @pupils {
    ranges = @pupils[at].nature.ranges
    if before.is_locked {
      @pupils[at] == before
    } else {
      @pupils[at] == Pupil { ..before, nature: Nature { ..before.nature, ranges } }
        and ranges.is_moved_from(before.nature.ranges, feature, span)
    }
  }

  @ranges.set(feature, span)
  for edit pupil in @pupils {
    if not pupil.is_locked { pupil.nature.ranges.set(feature, span) }
  }
}

// They have the same pupils in the same order, whatever their ids, and the same ranges and intake.
// They have the same ties too, between the same people.
pub spec fn Class.is_same_as(self, other: Class) -> Bool {
  @pupils.size == other.pupils.size
    and @ranges == other.ranges
    and @intake == other.intake
    and (every at, pupil in @pupils { pupil == Pupil { ..other.pupils[at], id: pupil.id } })
    and @ties.size == other.ties.size
    and every index, tie in @ties {
      theirs = other.ties[index]
      tie == Tie { ..theirs, first: tie.first, second: tie.second } and every at, pupil in @pupils {
        (tie.first == pupil.id) == (theirs.first == other.pupils[at].id)
          and (tie.second == pupil.id) == (theirs.second == other.pupils[at].id)
      }
    }
}

// Returns the other class, with ids that go on from this one's. So none of its pupils is taken for
// whoever was picked out, and a huge id in a file can't overflow when the class next grows.
pub fn Class.replaced_by(self, other: Class) -> Class {
  claim result.is_same_as(other)
  claim every pupil in result.pupils {
    every before in @pupils { pupil.id != before.id }
  }

  size = other.pupils.size
  pupils = List.filled_by(size, at => Pupil { ..other.pupils[at], id: @next_id + at })
  renumbered = other.ties.map(tie => Tie {
    ..tie,
    first: pupils[other.position_of(tie.first)].id,
    second: pupils[other.position_of(tie.second)].id,
  })

  Class { ..other, pupils, ties: renumbered, next_id: @next_id + size }
}
