// Which lines make up a pupil's story. Their words are in life/story.stet.
import json { Json }
import ../life/dice { Dice }
import ./pupil { Nature }

// There are this many childhoods, and as many callings and secrets.
pub const line_count = 64
pub const turn_count = 14

pub type Line = Int where 0 <= it < line_count
pub type Turn = Int where 0 <= it < turn_count

// The `turn` is how "Later" ends. It's the one part that classmates may share.
pub data Plot { childhood: Line, calling: Line, turn: Turn, secret: Line }
pub Plot is Json

pub spec fn Plot.shares_a_line_with(self, other: Plot) -> Bool {
  @childhood == other.childhood or @calling == other.calling or @secret == other.secret
}

// This is how the first release told a story: from the seed alone, and from the lines it had then.
pub fn from_seed(nature: Nature) -> Plot {
  var dice = Dice(nature, :story)
  Plot {
    childhood: Line(dice.below(28)),
    calling: Line(dice.below(24)),
    turn: Turn(dice.below(14)),
    secret: Line(dice.below(24)),
  }
}

pub fn invent(nature: Nature, taken: [Plot]) -> Plot {
  claim every other in taken { not result.shares_a_line_with(other) }

  var dice = Dice(nature, :plot)
  Plot {
    childhood: dice.pick(lines_other_than(taken.map(it => it.childhood))),
    calling: dice.pick(lines_other_than(taken.map(it => it.calling))),
    turn: Turn(dice.below(turn_count)),
    secret: dice.pick(lines_other_than(taken.map(it => it.secret))),
  }
}

// Returns the plots of their seeds, with another line in place of each that somebody earlier has.
pub fn without_repeats(people: [Nature]) -> List<Plot> {
  claim result.size == people.size
  claim every at, plot in result {
    every earlier in result[..at] { not plot.shares_a_line_with(earlier) }
  }

  claim every at, plot in result {
    plot.has_kept(from_seed(people[at]), people[..at].map(from_seed))
  }

  var plots = people.map(from_seed)
  spec seeded = plots
  for at, nature in people {
    invariant plots.size == seeded.size and plots[at..] == seeded[at..]
    invariant every done in 0..at { plots[done].has_kept(seeded[done], seeded[..done]) }
    invariant every done in 0..at {
      every later in at..plots.size { plots[done].has_taken_nothing(seeded[done], seeded[later]) }
    }

    // It avoids the lines of those further down the register too, so that they can keep theirs.
    spare = invent(nature, plots)
    earlier = plots[..at]
    var plot = plots[at]
    if earlier.any(it => it.childhood == plot.childhood) { plot.childhood = spare.childhood }
    if earlier.any(it => it.calling == plot.calling) { plot.calling = spare.calling }
    if earlier.any(it => it.secret == plot.secret) { plot.secret = spare.secret }
    plots[at] = plot
  }

  plots
}

// It has the turn that it had, and every line that nobody `earlier` had too.
pub spec fn Plot.has_kept(self, was: Plot, earlier: [Plot]) -> Bool {
  @turn == was.turn
    and (@childhood == was.childhood or earlier.any(it => it.childhood == was.childhood))
    and (@calling == was.calling or earlier.any(it => it.calling == was.calling))
    and (@secret == was.secret or earlier.any(it => it.secret == was.secret))
}

// None of the lines that it has been given since it `was` is the other's.
spec fn Plot.has_taken_nothing(self, was: Plot, other: Plot) -> Bool {
  (@childhood == was.childhood or @childhood != other.childhood)
    and (@calling == was.calling or @calling != other.calling)
    and (@secret == was.secret or @secret != other.secret)
}

// There are more lines than the largest class can use up, so some are always free.
fn lines_other_than(taken: [Line]) -> List<Line> {
  List.filled_by(line_count, at => Line(at)).filter(line => not taken.has(line))
}
