import ./draw/face { Face }
import ./draw/head { Head }
import ./draw/ink { strokes }
import ./draw/paint
import ./life/aging { looks_at }
import ./life/pose { pose_at }
import ./life/style { style_at }
import ./life/years { Reunion }
import ./rules/class { Class }
import ./ui/drawing { Drawing }

// For now the page is a sheet of heads, with a row for each pupil.
view Page() {
  for pupil in Class(8, 1).pupils {
    <div>
      for reunion in Reunion.all {
        nature = pupil.nature
        head = Head(looks_at(nature, reunion.age))
        face = Face(head, style_at(nature, reunion), pose_at(nature, reunion), paint.rgb(0xc0392b))
        <svg viewBox="-60 -70 120 140" width="150">
          <Drawing strokes={strokes(face.behind + face.head + face.eyes_and_mouth + face.glasses)}/>
        </svg>
      }
    </div>
  }
}
