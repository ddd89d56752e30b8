// The files that she can take away.
import colors { Color }
import markup
import unicode
import ./draw/furniture { books, slate_y }
import ./draw/ink { Stroke, strokes }
import ./life/story { story_of }
import ./photograph { Photograph }
import ./rules/caption { row_name }
import ./scenery { Scenery }
import ./tie_words { tie_line }
import ./yearbook { Yearbook }
import ./life/years

// These are in the units of the file, where the picture is 1600 by 900.
const line_height = 36
const widest_line = 1600
const run_on_indent = 72

// A row's first line has its `label`. Any more have none, and are indented.
data CaptionLine { label: Text? = none, names: Text = "" }

fn CaptionLine.width(self) -> Int {
  width_of(@names) + (if @label is some(label) { width_of(label) } else { run_on_indent })
}

// Returns the photograph on its card, as an SVG file.
pub fn mounted_print(book: Yearbook, photograph: Photograph) -> Text {
  frame = photograph.frame
  lines = caption_lines(book, photograph)
  height = 1050 + line_height * lines.size
  left = 840 - (lines.map(line => line.width()).max() else panic("a class has rows")) / 2
  var names = List<Html>()
  for i, line in lines {
    x = if line.label is none { left + run_on_indent } else { left }
    start: Html = if line.label is some(label) {
      "<tspan font-weight='bold'>{label}</tspan>"
    } else {
      ""
    }

    y = 1040 + line_height * i
    names.push(
      "<text text-anchor='start' x='{x}' y='{y}' font-size='24'>{start}{line.names}</text>"
    )
  }

  file: Html = """
    <svg xmlns='http://www.w3.org/2000/svg' viewBox='0 0 1680 {height}' font-family='Palatino, Georgia, serif' text-anchor='middle' fill='#382c24'>
      <rect width='1680' height='{height}' fill='#f7f0df'/>
      <svg x='40' y='40' width='1600' height='900' viewBox='{frame.left} {-frame.top} {frame.right - frame.left} {frame.top - frame.bottom}'>
        {picture(photograph)}
        <text y='{slate_y - 2.0}' font-size='17' fill='#f4f1e6'>Age {photograph.age}</text>
        <text y='{slate_y + 15.0}' font-size='13' fill='#f4f1e6'>{book.year_at(photograph.age)}</text>
      </svg>
      <text x='840' y='994' font-size='34' letter-spacing='2'>{book.title(photograph.age)}</text>
      {names}
    </svg>
    """

  file.xml()
}

fn picture(photograph: Photograph) -> List<Html> {
  scenery = Scenery(photograph)
  var parts = [group(scenery.behind, 0, 0)].list()
  for line in photograph.caption {
    if line.row == 0 { parts.push(group(scenery.bench, 0, 0)) }
    for place in line.places {
      person = strokes(books(place)) + photograph.likenesses[place.figure.who].strokes
      parts.push(group(person, place.seat.x, -place.y()))
    }
  }

  parts + [group(scenery.slate, 0, 0)]
}

fn group(drawing: [Stroke], x: Int, y: Int) -> Html {
  paths = drawing.map(path)
  "<g transform='translate({x} {y}) scale(0.1)' stroke-linecap='round' stroke-linejoin='round'>{paths}</g>\n"
}

fn path(it: Stroke) -> Html {
  "<path d='{it.path}' fill='{paint(it.fill)}' stroke='{paint(it.stroke)}' stroke-width='{it.width}' opacity='{it.opacity}'/>"
}

// Some drawing programs can't read a color that has an alpha.
fn paint(color: Color) -> Text {
  if color.alpha() == 0 { "none" } else { "#{(color.rgba >> 8).hex(6)}" }
}

// SVG doesn't wrap text, so a long row is broken between two names.
fn caption_lines(book: Yearbook, photograph: Photograph) -> List<CaptionLine> {
  var lines = List<CaptionLine>()
  for row in photograph.caption {
    var line = CaptionLine { label: "{row_name(row.row, photograph.caption.size)}, from left:" }
    for at, place in row.places {
      name = book.class.pupils[place.figure.who].name_in_line()
        + (if at + 1 < row.places.size { "{book.class.separator()}" } else { "" })
      if line.width() + width_of(" {name}") <= widest_line {
        line.names.add(" {name}")
      } else {
        lines.push(replace(edit line, CaptionLine { names: name }))
      }
    }

    lines.push(line)
  }

  lines
}

// The file's reader chooses the font, so these widths are on the generous side for a size of 24.
fn width_of(text: Str) -> Int {
  text.char_list().sum(c => match c {
    ' ' | ',' | ';' | 'i' | 'j' | 'l' => 7
    'f' | 'r' | 's' | 't' => 10
    'a' | 'c' | 'e' => 12
    'm' | 'w' => 22
    'a'..='z' | '0'..='9' => 14
    'M' | 'W' => 25
    'A'..='Z' => 20
    else => if unicode.char_width(c) == 0 { 0 } else { 25 }
  })
}

// Returns everyone's story, their ties and her notes on them, as plain text.
pub fn cast_list(book: Yearbook) -> Text {
  entries = book.class.pupils.map(pupil => {
    story = story_of(pupil.plot())
    ties = book.class.ties_of(pupil.id).map(tie => "{tie_line(book.class, tie, pupil.id)}\n")
    notes = if pupil.notes.is_blank() { "" } else { "Notes: {pupil.notes.trim()}\n" }
    "{pupil.name}\nAt seven: {story.at_seven}\nLater: {story.later}\nSecret: {story.secret}\n"
      + ties.join("")
      + notes
  })

  "{book.title(years.youngest)}\n\n{entries.join("\n")}"
}
