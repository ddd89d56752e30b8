// Everything in a photograph but its people.
import ./draw/furniture { bench, slate }
import ./draw/ink { Stroke, strokes }
import ./draw/yard { yard }
import ./photograph { Photograph }

pub data Scenery { behind: List<Stroke>, bench: List<Stroke>, slate: List<Stroke> }

pub fn Scenery.new(photograph: Photograph) -> Scenery {
  steps = photograph.caption.filter(line => line.row > 0).flat_map(bench)
  Scenery {
    behind: strokes(yard(photograph.frame, photograph.age) + steps),
    bench: strokes(photograph.caption.filter(line => line.row == 0).flat_map(bench)),
    slate: strokes(slate()),
  }
}
