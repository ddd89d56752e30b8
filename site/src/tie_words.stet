// How ties are put into words.
import ./life/years { Age, Reunion, oldest, youngest }
import ./rules/class { Class }
import ./rules/ties { Tie, TieRefusal, age_of_marriage }
import ./yearbook { Yearbook }

pub const no_classmate = "Choose a classmate."
pub const not_an_age = "Give each age as a whole number from {youngest} to {oldest}."

pub fn ages_of(tie: Tie) -> Text { "{tie.from} to {tie.to}" }

// Says what the tie is to one of its two pupils.
pub fn tie_line(class: Class, tie: Tie, id: Int) -> Text {
  "{tie.kind.toward} {class.pupil(tie.other_than(id)).name_in_line()}, {ages_of(tie)}"
}

// Says why the `wanted` tie was refused.
pub fn reason_for(refusal: TieRefusal, class: Class, wanted: Tie) -> Text {
  match refusal {
    :not_two_classmates => no_classmate
    :backward => "A tie can't end before it starts."
    :too_young => "Nobody can marry before {age_of_marriage}."
    :gone => "That tie has been changed or removed in another tab."
    :clash(other) => {
      shared = if other.has(wanted.first) { wanted.first } else { wanted.second }
      (own, theirs) = (class.pupil(shared), class.pupil(other.other_than(shared)))
      "{own.name_in_line()} is already {other.kind.toward.lower_ascii()} "
        + "{theirs.name_in_line()} from {ages_of(other)}."
    }
  }
}

// Lists the ties that have begun or ended since the album's photograph before, in order of year.
pub fn news_at(book: Yearbook, reunion: Reunion) -> List<Text> {
  before: Int = Reunion.all.last_where(it => it.age < reunion.age).map(it => Int(it.age)) else 0
  ties = book.class.ties
  begun = ties.filter(tie => before < tie.from <= reunion.age)
  ended = ties.filter(tie => before <= tie.to < reunion.age)
  news = begun.map(tie => (tie.from, headline(book, tie, "began", tie.from)))
    + ended.map(tie => (tie.to, headline(book, tie, "ended", tie.to)))
  news.sorted_by(((age, _)) => age).map(((_, line)) => line)
}

fn headline(book: Yearbook, tie: Tie, verb: Str, age: Age) -> Text {
  (first, second) = (book.class.pupil(tie.first), book.class.pupil(tie.second))
  "The {tie.kind.noun} of {first.name_in_line()} and {second.name_in_line()} "
    + "{verb} in {book.year_at(age)}."
}
