// The photograph for the year that's showing, with the photographer's notes.
import extra/zoomable { Zoomable }
import ../remarks { seating_notes }
import ./camera
import ./desk
import ./mount { Mount }
import ./picture { Picture }

pub view OnePhotograph() {
  <div class="one-photograph">
    <Mount photograph={camera.photograph}>
      <Zoomable label="The photograph" most={4.0}>
        <Picture book={desk.book} photograph={camera.photograph}/>
      </Zoomable>
    </Mount>
    <p class="remarks">{seating_notes(camera.photograph, desk.book.class.pupils).join(" ")}</p>
  </div>
}
