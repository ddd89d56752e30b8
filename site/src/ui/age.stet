// The age that the class is shown at.
import ../life/years { Age, oldest, youngest }

pub var showing: Age = youngest

// Choosing an age by hand stops the years from playing.
pub fn go_to(wanted: Age) {
  play.stop()
  @showing = wanted
}

pub action play() {
  skip if running

  if @showing == oldest { @showing = youngest }
  while @showing < oldest {
    // Childhood goes by more slowly, since it changes so much.
    await sleep(if @showing < 20 { 450ms } else { 220ms })
    @showing += 1
  }
}
