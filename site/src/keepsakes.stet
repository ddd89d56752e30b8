// The files that she can take away.
import colors { Color }
import markup
import unicode
import ./draw/ink { Stroke }
import ./layout { Chalk, Layer, caption_rows, chalk_color, chalk_on_slate, layers_of, view_box }
import ./life/story { story_of }
import ./life/years
import ./photograph { Photograph }
import ./tie_words { tie_line }
import ./yearbook { Yearbook }

// The card, in the units of the file. Each y is that of the line that its text stands on.
const border = 40
const picture_width = 1600
const picture_height = 900
const card_width = picture_width + 2 * border
const middle = card_width / 2
const title_y = border + picture_height + 54
const first_line_y = title_y + 46
const line_height = 36
const run_on_indent = 72
const bottom_margin = 46

// A row's first line has its `label`. Any more have none, and are indented.
data CaptionLine { label: Text? = none, names: Text = "" }

fn CaptionLine.width(self) -> Int {
  width_of(@names) + (if @label is some(label) { width_of(label) } else { run_on_indent })
}

// Returns the photograph on its card, as an SVG file.
pub fn mounted_print(book: Yearbook, photograph: Photograph) -> Text {
  lines = caption_lines(book, photograph)
  height = line_y(lines.size - 1) + bottom_margin
  file: Html = """
    <svg xmlns='http://www.w3.org/2000/svg' viewBox='0 0 {card_width} {height}' font-family='Palatino, Georgia, serif' text-anchor='middle' fill='#382c24'>
      <rect width='{card_width}' height='{height}' fill='#f7f0df'/>
      <svg x='{border}' y='{border}' width='{picture_width}' height='{picture_height}' viewBox='{view_box(photograph)}'>
        {layers_of(photograph).map(group)}{chalk_on_slate(book, photograph.age).map(chalk_text)}
      </svg>
      <text x='{middle}' y='{title_y}' font-size='34' letter-spacing='2'>{book.title(photograph.age)}</text>
      {caption_text(lines)}
    </svg>
    """

  file.xml()
}

fn line_y(at: Int) -> Int { first_line_y + line_height * at }

// The lines share a left margin, and the widest is in the middle of the card.
fn caption_text(lines: [CaptionLine]) -> List<Html> {
  left = middle - (lines.map(line => line.width()).max() else panic("a class has rows")) / 2
  var texts = List<Html>()
  for at, line in lines {
    x = if line.label is none { left + run_on_indent } else { left }
    start: Html = if line.label is some(label) {
      "<tspan font-weight='bold'>{label}</tspan>"
    } else {
      ""
    }

    texts.push(
      "<text text-anchor='start' x='{x}' y='{line_y(at)}' font-size='24'>{start}{line.names}</text>"
    )
  }

  texts
}

fn chalk_text(chalk: Chalk) -> Html {
  "\n    <text y='{chalk.y}' font-size='{chalk.size}' fill='{chalk_color}'>{chalk.words}</text>"
}

fn group(layer: Layer) -> Html {
  (x, y) = layer.origin()
  paths = layer.drawings.flat_map(drawing => drawing.map(path))
  "<g transform='translate({x} {y}) scale(0.1)' stroke-linecap='round' stroke-linejoin='round'>{paths}</g>\n"
}

fn path(it: Stroke) -> Html {
  "<path d='{it.path}' fill='{paint(it.fill)}' stroke='{paint(it.stroke)}' stroke-width='{it.width}' opacity='{it.opacity}'/>"
}

// Some drawing programs can't read a color that has an alpha.
fn paint(color: Color) -> Text {
  if color.alpha() == 0 { "none" } else { "#{(color.rgba >> 8).hex(6)}" }
}

// SVG doesn't wrap text, so a long row is broken between two names.
fn caption_lines(book: Yearbook, photograph: Photograph) -> List<CaptionLine> {
  var lines = List<CaptionLine>()
  for row in caption_rows(book, photograph) {
    var line = CaptionLine { label: row.label }
    for entry in row.entries {
      name = book.class.pupils[entry.who].name_in_line() + entry.separator
      if line.width() + width_of(" {name}") <= picture_width {
        line.names.add(" {name}")
      } else {
        lines.push(replace(edit line, CaptionLine { names: name }))
      }
    }

    lines.push(line)
  }

  lines
}

// The file's reader chooses the font, so these widths are on the generous side for a size of 24.
fn width_of(text: Str) -> Int {
  text.char_list().sum(c => match c {
    ' ' | ',' | ';' | 'i' | 'j' | 'l' => 7
    'f' | 'r' | 's' | 't' => 10
    'a' | 'c' | 'e' => 12
    'm' | 'w' => 22
    'a'..='z' | '0'..='9' => 14
    'M' | 'W' => 25
    'A'..='Z' => 20
    else => if unicode.char_width(c) == 0 { 0 } else { 25 }
  })
}

// Returns everyone's story, their ties and her notes on them, as plain text.
pub fn cast_list(book: Yearbook) -> Text {
  entries = book.class.pupils.map(pupil => {
    story = story_of(pupil.plot())
    ties = book.class.ties_of(pupil.id).map(tie => "{tie_line(book.class, tie, pupil.id)}\n")
    notes = if pupil.notes.is_blank() { "" } else { "Notes: {pupil.notes.trim()}\n" }
    "{pupil.name}\nAt seven: {story.at_seven}\nLater: {story.later}\nSecret: {story.secret}\n"
      + ties.join("")
      + notes
  })

  "{book.title(years.youngest)}\n\n{entries.join("\n")}"
}
