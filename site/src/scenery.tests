import ./draw/measure
import ./fixtures { photograph_of }
import ./rules/class { Class }
import ./rules/ranges { Span }

test "neither the bench nor the slate reaches up to anybody's face" {
  set_time_limit(120s)
  var class = Class(each(4, 24, 40), 1)
  class.set_range(:height, each(Span { low: 0, high: 0 }, Span {}))
  photograph = photograph_of(class, each(7, 13, 80))
  in_front = slate() + bench(photograph.caption[photograph.caption.size - 1])
  top = measure.box_round(in_front).top
  expect photograph.places.all(place => place.y() + place.figure.face.bottom > top + 40)
}
