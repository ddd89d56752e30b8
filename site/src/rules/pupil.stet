import json { Json }
import ./ranges { Ranges }

pub type Sex = girl | boy
pub Sex is Json

// Everything that decides how a person looks, at every age. Nothing in it refers to anyone else.
pub data Nature { seed: u32, sex: Sex, ranges: Ranges = Ranges {} }
pub Nature is Json

pub const longest_name = 32

pub type Name = Text where 1 <= it.char_count() <= longest_name

pub data Pupil {
  key id: Int,
  name: Name,
  nature: Nature,
  is_locked: Bool = false,
  notes: Text = "",
}

pub Pupil is Json
