// What the years do to one person.
import ../rules/pupil { Nature }
import ./blend { ease, mix, ramp }
import ./dice { Dice }
import ./genes { Genes, genes_of }
import ./years { Age }

// When each change comes, in years of age, and how far it goes, from 0 to 1.
data Course {
  head_start_cm: F64,
  spurt_at: F64,
  shrinks_cm: F64,
  fills_out_at: F64,
  fills_out: F64,
  jowls: F64,
  lines_from: F64,
  lines: F64,
  cheer: F64,
  gray_from: F64,
  graying_years: F64,
  bald_from: F64,
  baldness: F64,
  glasses_from: F64,
}

fn course_of(nature: Nature) -> Course {
  var dice = Dice(nature, :path)
  is_girl = nature.sex == :girl
  Course {
    head_start_cm: dice.between(-4.0, 4.0),
    spurt_at: dice.between(-1.3, 1.3) + (if is_girl { 11.5 } else { 13.7 }),
    shrinks_cm: dice.between(2.0, 9.0),
    fills_out_at: dice.between(35.0, 62.0),
    fills_out: dice.share().powi(2),
    jowls: dice.between(0.3, 1.0),
    lines_from: dice.between(27.0, 46.0),
    lines: dice.between(0.7, 1.0),
    cheer: dice.share(),
    gray_from: dice.between(30.0, 56.0),
    graying_years: dice.between(16.0, 30.0),
    bald_from: dice.between(22.0, 52.0),
    baldness: if is_girl { 0.0 } else { dice.between(-0.1, 1.3).clamp(0.0, 1.0) },
    glasses_from: if dice.chance(0.25) {
      dice.between(3.0, 18.0)
    } else {
      dice.between(42.0, 110.0)
    },
  }
}

// A person at one age. Each F64 but the height is from 0 to 1.
pub data Looks {
  genes: Genes,
  age: Age,
  height_cm: F64,
  // How far the jaw, the nose and the shoulders have come from a child's to an adult's.
  maturity: F64,
  // How far they are into old age, when noses and ears grow and lips thin.
  oldness: F64,
  weight: F64,
  sag: F64,
  wrinkles: F64,
  // Whether the wrinkles come from frowning, at 0, or from laughing, at 1.
  cheer: F64,
  gray: F64,
  baldness: F64,
  has_glasses: Bool,
}

pub fn looks_at(nature: Nature, age: Age) -> Looks {
  genes = genes_of(nature)
  course = course_of(nature)
  years = F64(age)
  Looks {
    genes,
    age,
    height_cm: height_cm(genes, course, years),
    maturity: 0.85 * growth(course, years) + 0.15 * ramp(years, 16.0, 28.0),
    oldness: ramp(years, 42.0, 80.0),
    weight: course.fills_out * ease(years, 20.0, course.fills_out_at)
      * mix(1.0, 0.6, ramp(years, 66.0, 80.0)),
    sag: course.jowls * ramp(years, course.lines_from + 8.0, 80.0),
    wrinkles: course.lines * ramp(years, course.lines_from, 80.0),
    cheer: course.cheer,
    gray: ease(years, course.gray_from, course.gray_from + course.graying_years),
    baldness: course.baldness * ease(years, course.bald_from, course.bald_from + 28.0),
    has_glasses: years >= course.glasses_from,
  }
}

// Children grow steadily, and have one spurt on top of that.
fn growth(course: Course, years: F64) -> F64 {
  steady = ramp(years, 7.0, course.spurt_at + 3.5)
  spurt = ease(years, course.spurt_at - 2.0, course.spurt_at + 2.5)
  0.65 * steady + 0.35 * spurt
}

fn height_cm(genes: Genes, course: Course, years: F64) -> F64 {
  at_seven = mix(112.0, 132.0, genes.stature) + course.head_start_cm
  grown = mix(-13.0, 13.0, genes.stature) + (if genes.is_girl { 164.0 } else { 176.0 })
  mix(at_seven, grown, growth(course, years)) - course.shrinks_cm * ramp(years, 55.0, 80.0)
}
