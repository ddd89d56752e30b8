import ../draw/ink { strokes }
import ../draw/portrait { Portrait }
import ../life/years { Age }
import ../rules/pupil { Nature }
import ./drawing { Drawing }

// Somebody's head and shoulders.
pub view Bust(nature: Nature, age: Age) {
  live portrait = Portrait(nature, age)

  <svg
    class="bust"
    aria-hidden="true"
    viewBox="-62 {(@portrait.body.eye_y - 64.0).round()} 124 128"
  >
    <Drawing strokes={strokes(@portrait.upper_half)}/>
  </svg>
}
