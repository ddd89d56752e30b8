// What somebody wore to each reunion.
import ../rules/pupil { Nature }
import ./dice { Dice }
import ./genes { genes_of }
import ./years { Reunion }

pub type Garment = sweater | cardigan | pinafore | jacket | dress | vest
pub type Neckwear = nothing | tie | bow_tie | pearls
pub type Legwear = shorts | skirt | trousers

// `color` and `second_color` are from 0 to 1, and aren't used for a uniform.
pub data Outfit {
  is_uniform: Bool,
  garment: Garment,
  neckwear: Neckwear,
  legwear: Legwear,
  color: F64,
  second_color: F64,
}

table garments(is_girl: Bool, age: Int) -> List<Garment> {
  true  | ..=7  => [:cardigan, :pinafore, :pinafore, :sweater]
  false | ..=7  => [:sweater, :sweater, :vest]
  _     | ..=12 => [:jacket, :jacket, :sweater]
  _     | ..=18 => [:jacket, :jacket, :jacket, :vest]
  true  | ..=60 => [:dress, :dress, :dress, :jacket, :cardigan, :sweater]
  true  | _     => [:dress, :cardigan, :cardigan, :jacket]
  false | ..=60 => [:jacket, :jacket, :jacket, :sweater, :vest]
  false | _     => [:jacket, :jacket, :cardigan, :vest]
}

table neckwear(is_girl: Bool, is_uniform: Bool) -> List<Neckwear> {
  _     | true  => [:tie]
  true  | false => [:pearls, :nothing]
  false | false => [:tie, :tie, :bow_tie, :nothing, :nothing]
}

table legwear(is_girl: Bool, age: Int) -> List<Legwear> {
  true  | ..=18 => [:skirt]
  true  | _     => [:skirt, :trousers]
  false | ..=7  => [:shorts]
  false | _     => [:trousers]
}

pub fn outfit_at(nature: Nature, reunion: Reunion) -> Outfit {
  var dice = Dice(nature, :outfit, occasion: Int(reunion))
  genes = genes_of(nature)
  is_uniform = reunion.is_at_school()
  garment = dice.pick(garments(genes.is_girl, reunion.age))
  Outfit {
    is_uniform,
    garment,
    neckwear: dice.pick(neckwear(genes.is_girl, is_uniform)),
    legwear: if garment == :dress {
      :skirt
    } else {
      dice.pick(legwear(genes.is_girl, reunion.age))
    },

    // People stay near their favorite color, which helps the eye to follow them through the years.
    color: (genes.favorite_color + dice.between(-0.05, 0.05)).clamp(0.0, 1.0),
    second_color: dice.share(),
  }
}

test "uniform is worn at school, and only there" (nature: Nature) {
  in_uniform = Reunion.all.filter(reunion => outfit_at(nature, reunion).is_uniform)
  expect in_uniform.map(reunion => reunion.age) == [7, 12, 18]
}
