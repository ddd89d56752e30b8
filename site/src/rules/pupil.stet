import json { Json }
import ./plots { Plot }
import ./ranges { Ranges }

pub type Sex = girl | boy
pub Sex is Json

// Everything that decides how a person looks, at every age. Nothing in it refers to anyone else.
pub data Nature { seed: u32, sex: Sex, ranges: Ranges = Ranges {} }
pub Nature is Json

pub const longest_name = 32

pub type Name = Text where 1 <= it.char_count() <= longest_name

pub data Pupil {
  key id: Int,
  name: Name,
  nature: Nature,
  is_locked: Bool = false,
  notes: Text = "",
  // Those who were saved before stories were kept apart have none, and go by their seed.
  given_plot: Plot? = none,
}

pub Pupil is Json

pub fn Pupil.plot(self) -> Plot { @given_plot else plots.from_seed(@nature) }

const left_to_right_mark = "\u{200e}"

// Returns their name for a line that has other names in it. Two in Hebrew or Arabic would otherwise
// be laid out as one run, and change places. So would any that followed a pasted override.
pub fn Pupil.name_in_line(self) -> Text {
  var name = ""
  for c in @name.chars {
    if c is not '\u{202a}'..='\u{202e}' | '\u{2066}'..='\u{2069}' { name.push_char(c) }
  }

  if name.bytes.all(byte => byte < 128) { name } else { name + left_to_right_mark }
}
