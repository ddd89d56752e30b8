// A photograph on its card, with the names underneath.
import ../photograph { Photograph }
import ../rules/caption { row_name }
import ../yearbook { Yearbook }
import ./picture { Picture }

pub view Mount(book: Yearbook, photograph: Photograph) {
  title = book.title(photograph.age)

  <figure class="mount">
    <Picture photograph={photograph} title={title} year={book.year_at(photograph.age)}/>
    <figcaption>
      <h2>{title}</h2>
      for line in photograph.caption {
        <p>
          <i>"{row_name(line.row, photograph.caption.size)}, from left: "</i>
          for at, place in line.places key place.figure.who {
            if at > 0 { ", " }
            <span class="name">{book.class.pupils[place.figure.who].name}</span>
          }
        </p>
      }
    </figcaption>
  </figure>
}
