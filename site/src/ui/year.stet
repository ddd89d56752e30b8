// Which year is showing.
import ../life/years { Age, oldest, youngest }

pub var age: Age = youngest

// Choosing a year by hand stops the years from playing.
pub fn go_to(wanted: Age) {
  play.stop()
  @age = wanted
}

pub action play() {
  skip if running

  if @age == oldest { @age = youngest }
  while @age < oldest {
    // Childhood goes by more slowly, since it changes so much.
    await sleep(if @age < 20 { 450ms } else { 220ms })
    @age += 1
  }
}
