import ./rules/ranges { Span }

// Returns a class with so many hats and balloons that, at seven, some change seats and some need
// books. Some are locked, and others have left, so a pupil's id isn't their position.
pub fn unruly_book(size: class.ClassSize, luck: u32) -> Yearbook {
  var unruly = Class(size, luck)
  unruly.set_range(:mischief, Span { low: 100, high: 100 })
  for id in 1..size by 3 { unruly.set_locked(id, true) }
  unruly.resize(4, luck)
  unruly.resize(size, luck)
  Yearbook { class: unruly }
}
