// The page's state, and every change to it.
import ../life/years { Age, oldest, youngest }
import ../yearbook { Yearbook }

pub var book = Yearbook()
pub var age: Age = youngest

pub live photograph = @book.photograph(@age)

// Choosing a year by hand stops the years from playing.
pub fn go_to(wanted: Age) {
  play.stop()
  @age = wanted
}

pub action play() {
  skip if running

  if @age == oldest { @age = youngest }
  while @age < oldest {
    // Childhood goes by more slowly, since it changes so much.
    await sleep(if @age < 20 { 450ms } else { 220ms })
    @age += 1
  }
}
