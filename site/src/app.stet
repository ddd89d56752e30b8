import ./draw/eyes
import ./draw/mouth { mouth }
import ./draw/paint
import ./life/pose { pose_at }
import ./draw/head { Head }
import ./draw/ink { strokes }
import ./draw/wrinkles { wrinkles }
import ./life/aging { looks_at }
import ./life/years { Reunion }
import ./rules/class { Class }
import ./ui/drawing { Drawing }

// For now the page is a sheet of heads, with a row for each pupil.
view Page() {
  for pupil in Class(8, 1).pupils {
    <div>
      for reunion in Reunion.all {
        head = Head(looks_at(pupil.nature, reunion.age))
        posed = pose_at(pupil.nature, reunion)
        <svg viewBox="-60 -70 120 140" width="150">
          <Drawing
            strokes={strokes(
              head.ears()
                + head.skull()
                + wrinkles(head)
                + head.freckles()
                + head.nose()
                + eyes.brows(head, posed, paint.black)
                + mouth(head, posed)
                + eyes.eyes(head, posed)
                + eyes.glasses(head)
            )}
          />
        </svg>
      }
    </div>
  }
}
