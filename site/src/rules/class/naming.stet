// The names that she gives, and what they mean for a caption.
part of class

// Whoever she renames or writes about is locked, so that a reroll can't throw her work away.
pub fn Class.rename(edit self, id: Int, typed: Str) {
  spec wanted = tidied(typed)
  spec is_free = every other in old @pupils {
    other.id == id or as_read(other.name) != as_read(wanted)
  }

  spec is_own = any pupil in old @pupils { pupil.id == id and tidied(pupil.name) == wanted }

  claim if (old @pupils).any(pupil => pupil.id == id) {
    succeeds
      == (not as_read(wanted).is_blank()
        and 1 <= wanted.char_count() <= longest_name
        and is_free
        and (is_own or not wanted.has(';')))
  }

  claim if fails { identical(self, old self) }
  claim @ties == old @ties
  claim @pupils.size == old @pupils.size and @ranges == old @ranges and @intake == old @intake
  claim every at, before in old @pupils {
    if succeeds and before.id == id and before.name != wanted {
      @pupils[at].name == wanted
        and @pupils[at] == Pupil { ..before, name: @pupils[at].name, is_locked: true }
    } else {
      @pupils[at] == before
    }
  }

  at = @pupils.find_where(pupil => pupil.id == id) else return
  text = tidied(typed)
  reading = as_read(text)
  if reading.is_blank() { fail NameRefusal.blank }
  name = Name.of(text) else fail NameRefusal.too_long
  if text.has(';') and text != tidied(@pupils[at].name) { fail NameRefusal.semicolon }
  if @pupils.any(other => other.id != id and as_read(other.name) == reading) {
    fail NameRefusal.taken
  }

  if name == @pupils[at].name { return }
  @pupils[at] = Pupil { ..@pupils[at], name, is_locked: true }
}

// Returns why `rename` would refuse this name, if it would.
pub fn Class.refusal_of(self, id: Int, typed: Str) -> NameRefusal? {
  var trial = copy self
  trial.rename(id, typed) catch refusal { return refusal }
  none
}

// What goes between two names, in every row of every caption.
pub fn Class.separator(self) -> Char {
  claim result == ',' or result == ';'
  claim (result == ';') == (any pupil in @pupils { pupil.name.has(',') })

  // It's never inside a name, unless that was saved with a semicolon before those were refused.
  claim every pupil in @pupils { pupil.name.has(';') or not pupil.name.has(u8(result)) }

  if @pupils.any(pupil => pupil.name.has(',')) { ';' } else { ',' }
}
