// The First year field. What she types is only a draft, until it's entered.
import ../yearbook { Year }
import ./changes
import ./desk

pub helper year_entry() {
  pub var draft = "{desk.book.first_year}"
  pub var is_refused = false
  live first_year = desk.book.first_year

  // Undo, a file and other tabs change the year from outside the field.
  task follow_year {
    restart on @first_year

    set_draft("{@first_year}")
  }

  pub fn set_draft(text: Str) {
    @draft = text
    @is_refused = false
  }

  pub fn enter() {
    if @draft == "{@first_year}" { return }
    year = Year.of(@draft.trim().to_int() else 0)
    @is_refused = year is none
    if year is some(first) { changes.set_first_year(first) }
    @draft = "{@first_year}"
  }
}

pub view FirstYear(entry: year_entry) {
  <label>
    "First year"
    <input
      inputmode="numeric"
      value={entry.draft}
      on.input={entry.set_draft(value)}
      on.change={entry.enter()}
    />
  </label>
  if entry.is_refused {
    <p class="danger" role="alert">"Give the year in full, such as 1954."</p>
  }
}
