// The empty rows, before anyone has been put in them.
import ./sight { Seat }

pub type Spacing = Int where 1 <= it <= 1000

// `half_pitch` is half the distance between neighbors, and `rise` is how much higher each row's
// hips are than those of the row in front, for somebody whose legs are of the usual length.
pub data Staging { half_pitch: Spacing, rise: Int, bench: Int, usual_legs: Int }

// The order of a caption: from the back row to the front, and each row from left to right.
pub spec fn is_before(a: Seat, b: Seat) -> Bool { a.row > b.row or (a.row == b.row and a.x < b.x) }

pub spec fn are_in_order(seats: [Seat]) -> Bool {
  every later in 0..seats.size {
    every earlier in 0..later { is_before(seats[earlier], seats[later]) }
  }
}

table row_count(people: Size) -> Int {
  0..=13  => 2
  14..=27 => 3
  else    => 4
}

// Each row is a little longer than the one behind it, and its seats lie between that row's.
pub fn seats_for(people: Size, staging: Staging) -> List<Seat> {
  claim result.size == people
  claim are_in_order(result)

  var seats = List<Seat>()
  for row in reverse 0..row_count(people) {
    left = people - seats.size
    length = if row == 0 {
      left
    } else {
      (left - row * (row + 1) / 2).ceil_div(row + 1).clamp(0, left)
    }

    var x = first_x(length, seats.last(), staging.half_pitch)
    for _ in 0..length {
      seats.push(Seat { row, x, level: staging.level(row) })
      x += 2 * staging.half_pitch
    }
  }

  seats
}

// A row is centered, unless that would put its heads right in front of the faces behind.
fn first_x(length: Int, behind: Seat?, half_pitch: Spacing) -> Int {
  centered = (1 - length) * half_pitch
  is_in_line = behind is some(seat) and (seat.x - centered) % (2 * half_pitch) == 0
  if is_in_line { centered + half_pitch } else { centered }
}

fn Staging.level(self, row: Int) -> Int {
  if row == 0 { @bench } else { @bench + row * @rise - @usual_legs }
}

test "seven seats make two staggered rows" {
  seats = seats_for(7, Staging { half_pitch: 10, rise: 70, bench: 50, usual_legs: 100 })
  expect seats.map(seat => seat.x) == [-20, 0, 20, -30, -10, 10, 30]
  expect seats.map(seat => seat.level) == [20, 20, 20, 50, 50, 50, 50]
}

test "nobody has a seat right behind somebody in the next row" {
  seats = seats_for(each(4..=40), Staging { half_pitch: 10, rise: 70, bench: 50, usual_legs: 100 })
  expect seats.all(back => not seats.any(front => front.row == back.row - 1 and front.x == back.x))
}

test "no row is left empty, so the caption's names for the rows are right" {
  people = each(4..=40)
  seats = seats_for(people, Staging { half_pitch: 10, rise: 70, bench: 50, usual_legs: 100 })
  rows = Set.of(seats.map(seat => seat.row))
  expect rows.size == row_count(people) and seats.all(seat => 0 <= seat.row < rows.size)
}
