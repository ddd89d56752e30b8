pub const youngest = 7
pub const oldest = 80

pub type Age = Int where youngest <= it <= oldest

// There's a photograph for every year. Clothes, haircuts and poses are those of the reunion that
// the year belongs to, which is the last one whose `from` it has reached.
pub table Reunion | age: Age | from: Age | title: Str {
  infants         | 7        | 7         | "The first photograph"
  juniors         | 12       | 10        | "Big school"
  leavers         | 18       | 15        | "Leaving day"
  thirty          | 30       | 20        | "The first reunion"
  forty           | 40       | 35        | "The second reunion"
  fifty           | 50       | 45        | "The third reunion"
  sixty           | 60       | 55        | "The fourth reunion"
  seventy         | 70       | 65        | "The fifth reunion"
  eighty          | 80       | 75        | "The last reunion"
}

pub fn reunion_of(age: Age) -> Reunion {
  Reunion.all.last_where(reunion => reunion.from <= age) else panic("the first is from seven")
}

pub fn Reunion.is_at_school(self) -> Bool { @age <= 18 }

expect Reunion.all.all(reunion => reunion_of(reunion.age) == reunion)
expect reunion_of(19) == :leavers and reunion_of(20) == :thirty
