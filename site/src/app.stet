import ./photograph { Photograph }
import ./rules/class { Class }
import ./ui/picture { Picture }

view Page() {
  for age in [7, 40] {
    <Picture photograph={Photograph(Class(24, 1).pupils.map(pupil => pupil.nature), age)}/>
  }
}
