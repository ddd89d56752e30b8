// Every reunion, side by side.
import ../life/years { Reunion }
import ../photograph { Photograph }
import ../rules/pairs { pairs_at }
import ../tie_words { news_at }
import ./camera
import ./desk
import ./mount { Mount }
import ./picture { Picture }
import ./spotlight

// A printed photograph shrinks to make room for this many lines of news. More run on to another
// sheet.
const most_news_on_a_sheet = 12

pub view Album() {
  <p class="remarks">
    if spotlight.chosen is some(pupil) {
      "Following {pupil.name}. "
      <button class="link" on.click={spotlight.clear()}>"Show everyone"</button>
    } else {
      "Pick a face or a name to follow that person from seven to eighty."
    }
  </p>
  <div class="album" class.following={spotlight.chosen is not none}>
    for reunion in Reunion.all { <AlbumPage reunion={reunion}/> }
  </div>
}

view AlbumPage(reunion: Reunion) {
  live paired = pairs_at(desk.book.class, reunion.age)
  live photograph = Photograph(camera.people, reunion.age, pairs: @paired)
  live news = news_at(desk.book, reunion)

  <section class.one-sheet={@news.size <= most_news_on_a_sheet}>
    <h2>{reunion.title}</h2>
    <Mount photograph={@photograph} news={@news}>
      <Picture book={desk.book} photograph={@photograph}/>
    </Mount>
  </section>
}
