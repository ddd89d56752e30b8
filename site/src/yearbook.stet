// All that the novelist has made.
import json { Json }
import ./life/years { Age, youngest }
import ./rules/class { Class }

pub type Year = Int where 1000 <= it <= 9999

pub data Yearbook { class: Class, school: Text = "Larkfield School", first_year: Year = 1954 }
pub Yearbook is Json

// This is the class that a new visitor meets.
pub fn Yearbook.new() -> Yearbook { Yearbook { class: Class(24, 821) } }

pub fn Yearbook.replaced_by(self, other: Yearbook) -> Yearbook {
  Yearbook { ..other, class: @class.replaced_by(other.class) }
}

pub fn Yearbook.year_at(self, age: Age) -> Int { @first_year + age - youngest }

pub fn Yearbook.title(self, age: Age) -> Text {
  if @school.is_blank() { "{@year_at(age)}" } else { "{@school.trim()}, {@year_at(age)}" }
}

expect Yearbook().title(80) == "Larkfield School, 2027"
expect Yearbook { ..Yearbook(), school: " ", first_year: 1900 }.title(7) == "1900"
