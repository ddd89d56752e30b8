// The range of features that new faces are drawn from.
import json { Json }

pub type Percent = Int where 0 <= it <= 100

pub data Span { low: Percent = 0, high: Percent = 100 } where low <= high
pub Span is Json

// Returns the point that's `share` percent of the way along the span.
pub fn Span.at(self, share: Percent) -> Percent {
  claim @low <= result <= @high
  claim if share == 0 { result == @low }
  claim if share == 100 { result == @high }

  @low + (@high - @low) * share / 100
}

pub table Feature | label: Str      | least: Str | most: Str {
  skin            | "Skin"          | "Fair"     | "Deep"
  hair            | "Hair color"    | "Flaxen"   | "Black"
  curl            | "Curl"          | "Straight" | "Coiled"
  face            | "Face"          | "Narrow"   | "Round"
  nose            | "Nose and ears" | "Neat"     | "Grand"
  height          | "Height"        | "Short"    | "Tall"
  mischief        | "Mischief"      | "Angelic"  | "Unruly"
}

pub data Ranges {
  skin: Span = Span {},
  hair: Span = Span {},
  curl: Span = Span {},
  face: Span = Span {},
  nose: Span = Span {},
  height: Span = Span {},
  mischief: Span = Span {},
}

pub Ranges is Json

pub fn Ranges.of(self, feature: Feature) -> Span {
  match feature {
    :skin => @skin
    :hair => @hair
    :curl => @curl
    :face => @face
    :nose => @nose
    :height => @height
    :mischief => @mischief
  }
}

// That one feature has the new span, and every other has the one that it had before.
pub spec fn Ranges.is_moved_from(self, before: Ranges, feature: Feature, span: Span) -> Bool {
  every it: Feature {
    @of(it) == if it == feature { span } else { before.of(it) }
  }
}

pub fn Ranges.set(edit self, feature: Feature, span: Span) {
  claim @is_moved_from(old self, feature, span)

  match feature {
    :skin => @skin = span
    :hair => @hair = span
    :curl => @curl = span
    :face => @face = span
    :nose => @nose = span
    :height => @height = span
    :mischief => @mischief = span
  }
}

expect Span { low: 20, high: 60 }.at(25) == 30

test "each feature has the field of its own name" {
  var ranges = Ranges {}
  for low, feature in [Feature.skin, :hair, :curl, :face, :nose, :height, :mischief] {
    ranges.set(feature, Span { low })
  }

  Ranges { skin, hair, curl, face, nose, height, mischief } = ranges
  expect [skin, hair, curl, face, nose, height, mischief].map(it => it.low) == [0, 1, 2, 3, 4, 5, 6]
}
