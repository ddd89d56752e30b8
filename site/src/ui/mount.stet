// A photograph on its card, with the names underneath, and then any news of ties.
import icons { Icon }
import ../layout { caption_rows }
import ../photograph { Photograph }
import ../rules/pupil { Pupil }
import ./desk
import ./spotlight

pub view Mount(photograph: Photograph, news: [Text] = [], children: view()) {
  live tied = spotlight.tied_at(photograph.age)

  book = desk.book

  <figure class="mount">
    children()
    <figcaption>
      <h2>{book.title(photograph.age)}</h2>
      <div class="rows">
        for row in caption_rows(book, photograph) {
          <p>
            <i>"{row.label} "</i>
            for entry in row.entries {
              pupil = book.class.pupils[entry.who]
              <span>
                <Name pupil={pupil} is_tied={@tied.has(pupil.id)}/>
                {entry.separator}
              </span>
              " "
            }
          </p>
        }
      </div>
      if not news.is_empty() {
        <ul class="news">
          for at, line in news key at { <li>{line}</li> }
        </ul>
      }
    </figcaption>
  </figure>
}

view Name(pupil: Pupil, is_tied: Bool) {
  <button
    class="plain name"
    class.pointed-at={spotlight.pointed_at == pupil.id}
    class.tied={is_tied}
    aria-pressed={spotlight.is_chosen(pupil.id)}
    on.click={spotlight.choose(pupil.id)}
    on.pointerenter={spotlight.point_at(pupil.id)}
    on.pointerleave={spotlight.point_at(none)}
  >
    if pupil.is_locked { <Icon name={icons.lock}/> }
    {pupil.name}
  </button>
}
