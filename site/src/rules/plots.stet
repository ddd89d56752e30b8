// Which lines make up a pupil's story. Their words are in life/story.stet.
import json { Json }
import ../life/dice { Dice }
import ./pupil { Nature }

// There are this many childhoods, and as many callings and secrets.
pub const line_count = 64
pub const turn_count = 14

pub type Line = Int where 0 <= it < line_count
pub type Turn = Int where 0 <= it < turn_count

// The `turn` is how "Later" ends. It's the one part that classmates may share.
pub data Plot { childhood: Line, calling: Line, turn: Turn, secret: Line }
pub Plot is Json

pub spec fn Plot.shares_a_line_with(self, other: Plot) -> Bool {
  @childhood == other.childhood or @calling == other.calling or @secret == other.secret
}

// This is how the first release told a story: from the seed alone, and from the lines it had then.
pub fn from_seed(nature: Nature) -> Plot {
  var dice = Dice(nature, :story)
  Plot {
    childhood: Line(dice.below(28)),
    calling: Line(dice.below(24)),
    turn: Turn(dice.below(14)),
    secret: Line(dice.below(24)),
  }
}

pub fn invent(nature: Nature, taken: [Plot]) -> Plot {
  claim every other in taken { not result.shares_a_line_with(other) }

  var dice = Dice(nature, :plot)
  Plot {
    childhood: dice.pick(lines_other_than(taken.map(it => it.childhood))),
    calling: dice.pick(lines_other_than(taken.map(it => it.calling))),
    turn: Turn(dice.below(turn_count)),
    secret: dice.pick(lines_other_than(taken.map(it => it.secret))),
  }
}

// There are more lines than the largest class can use up, so some are always free.
fn lines_other_than(taken: [Line]) -> List<Line> {
  List.filled_by(line_count, at => Line(at)).filter(line => not taken.has(line))
}
