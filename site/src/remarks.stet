// Sentences about what's going on in a photograph.
import ./photograph { Photograph }
import ./rules/caption { Line, row_name }
import ./rules/pupil { Pupil }
import ./rules/rows { with_room }

// Says where somebody is and what they're up to. `pupils` are the people in the photograph.
pub fn whereabouts(photograph: Photograph, pupils: [Pupil], who: Int) -> Text {
  likeness = photograph.likenesses[who]
  for line in photograph.caption {
    at = line.places.find_where(place => place.figure.who == who) else continue
    doings: List<Text?> = [
      glance(photograph, pupils, line, at),
      likeness.pose.prank.map(prank => Text(prank.words)),
    ]

    row = row_name(line.row, photograph.caption.size)
    place = "{(likeness.height_mm + 5) / 10} cm. {row}, seat {at + 1}"
    return ([place] + doings.filter_map(it => it)).join(", ") + "."
  }

  panic("everyone is in the caption")
}

fn glance(photograph: Photograph, pupils: [Pupil], line: Line, at: Int) -> Text? {
  own = photograph.likenesses[line.places[at].figure.who].pose.glance
  step = match own {
    :camera => return none
    :up => return "watching the sky"
    :shoes => return "studying the ground"
    :left => -1
    :right => 1
  }

  neighbor = line.places.get(at + step) else return "looking for a way out"
  (name, theirs) =
    (pupils[neighbor.figure.who].name, photograph.likenesses[neighbor.figure.who].pose.glance)
  if theirs.across == -own.across { "exchanging a look with {name}" } else { "glancing at {name}" }
}

// Says why the rows aren't simply in order of height, if they aren't.
pub fn seating_notes(photograph: Photograph, pupils: [Pupil]) -> List<Text> {
  swaps = photograph.swaps.map(swap => {
    (first, second) = (pupils[swap.first].name_in_line(), pupils[swap.second].name_in_line())
    hidden = pupils[swap.hidden].name_in_line()
    if swap.neighbors is some((a, b)) {
      return "{first} and {pupils[a].name_in_line()} changed seats with "
        + "{second} and {pupils[b].name_in_line()}, so that {hidden} could be seen."
    }

    if swap.hidden == swap.first {
      return "{first} was hidden, and changed seats with {second}."
    }

    if swap.hidden == swap.second {
      return "{second} was hidden, and changed seats with {first}."
    }

    "{first} and {second} changed seats so that {hidden} could be seen."
  })

  raised = photograph.places.filter(place => place.books > 0)
  upset: List<Text> = if photograph.is_height_upset {
    ["Seating pairs together has upset the order of height."]
  } else {
    []
  }

  upset
    + swaps
    + partings(photograph, pupils)
    + raised.map(
      place => "{pupils[place.figure.who].name_in_line()} is on {place.books.with_noun("book", "books")}, so as to be seen."
    )
}

fn partings(photograph: Photograph, pupils: [Pupil]) -> List<Text> {
  had_room = with_room(photograph.pairs, photograph.places.map(place => place.seat))
  photograph.pairs.filter(pair => not pair.is_together(photograph.places)).map(pair => {
    why = if had_room.has(pair) { "so that every face could be seen" } else { "for want of room" }
    "{pupils[pair.first].name_in_line()} and {pupils[pair.second].name_in_line()} were parted {why}."
  })
}
