import ./draw/ink { strokes }
import ./draw/portrait { Portrait }
import ./life/years { Reunion }
import ./rules/class { Class }
import ./ui/drawing { Drawing }

// For now the page is a sheet of people, with a row for each pupil.
view Page() {
  for pupil in Class(8, 1).pupils {
    <div>
      for reunion in Reunion.all {
        <svg viewBox="-75 -260 150 420" width="150">
          <Drawing strokes={strokes(Portrait(pupil.nature, reunion.age).marks(pupil.id % 2 == 0))}/>
        </svg>
      }
    </div>
  }
}
