// A4 pages of simple shapes, and the HTML file that shows and prints them.
//
// Lengths are in hundredths of a millimeter, from the page's top left corner.
import markup
import unicode
import unicode/wrapping
import ./colors { Rgb, black, gray }

pub const mm = 100
pub const width = 210 * mm
pub const height = 297 * mm

// For what shouldn't catch the eye.
pub const faint = gray(110)

pub data Point { x: Int, y: Int }
pub data Area { left: Int, top: Int, width: Int, height: Int }

pub fn Area.right(self) -> Int { @left + @width }
pub fn Area.bottom(self) -> Int { @top + @height }
pub fn Area.center(self) -> Point { Point { x: @left + @width / 2, y: @top + @height / 2 } }

pub fn Area.inset(self, by: Int) -> Area {
  Area { left: @left + by, top: @top + by, width: @width - 2 * by, height: @height - 2 * by }
}

pub type Anchor = start | middle | end

// One line of text. `at` is halfway up its capitals, and the anchor says where along it.
pub data Label {
  text: Text,
  at: Point,
  size: Int,
  anchor: Anchor = :start,
  color: Rgb = black,
  is_bold: Bool = false,
  is_upside_down: Bool = false,
}

pub type Shape =
  | block(area: Area, color: Rgb)
  | stroke(from: Point, to: Point, thickness: Int, color: Rgb)
  | label(Label)

pub data Page { shapes: List<Shape> = [] }

pub fn Page.fill(edit self, area: Area, color: Rgb) { @shapes.push(:block(area, color)) }

pub fn Page.stroke(edit self, from: Point, to: Point, thickness: Int, color: Rgb) {
  @shapes.push(:stroke(from, to, thickness, color))
}

pub fn Page.outline(edit self, area: Area, thickness: Int, color: Rgb) {
  for x in [area.left, area.right()] {
    @stroke(Point { x, y: area.top }, Point { x, y: area.bottom() }, thickness, color)
  }

  for y in [area.top, area.bottom()] {
    @stroke(Point { x: area.left, y }, Point { x: area.right(), y }, thickness, color)
  }
}

pub fn Page.write(edit self, take label: Label) { @shapes.push(:label(label)) }

const margin = 15 * mm

// The part of a page between its heading and its foot.
pub const body = Area { left: margin, top: 34 * mm, width: width - 2 * margin, height: 240 * mm }

pub fn Page.headed(heading: Str, aside: Str = "") -> Page {
  var sheet = Page {}
  (left, right) = (Point { x: body.left, y: 20 * mm }, Point { x: body.right(), y: 21 * mm })
  sheet.write(Label { text: heading, at: left, size: 8 * mm, is_bold: true })
  if not aside.is_empty() {
    sheet.write(Label { text: aside, at: right, size: 5 * mm, anchor: :end, color: faint })
  }

  sheet.fill(Area { ..body, top: 27 * mm, height: mm / 3 }, faint)
  sheet
}

// In sixths of the font's size. Other characters go by their columns in a terminal: 0, 1 or 2.
fn width_of(character: Char) -> Int {
  match character {
    ' ' | ',' | '.' | 'i' | 'j' | 'l' | 'r' | 't' => 3
    'm' | 'w' | 'M' | 'W' => 6
    'a'..='z' | '0'..='9' => 4
    'A'..='Z' => 5
    else => [0, 6, 8][unicode.char_width(character)]
  }
}

// The reader's browser picks the font, so this guesses how wide a text is. It allows for DejaVu
// Sans, which is wider than Helvetica and Arial, and stands in for them on Linux.
pub fn text_width(text: Str, size: Int, is_bold: Bool = false) -> Int {
  plain = text.char_list().sum(width_of) * size / 6
  if is_bold { plain * 9 / 8 } else { plain }
}

// Returns the largest font size up to `size` at which a text fits in the room.
pub fn size_to_fit(text: Str, size: Int, room: Int, is_bold: Bool = false) -> Int {
  needed = text_width(text, size, is_bold)
  if needed <= room { size } else { size * room / needed }
}

// Wraps paragraphs to fill an area from its top, in the largest size up to `largest` that fits.
pub fn flow(paragraphs: [Text], area: Area, largest: Int, color: Rgb = black) -> List<Label> {
  var size = largest
  loop {
    var labels = List<Label>(), top = area.top
    for paragraph in paragraphs {
      for text in wrapping.at_spaces(paragraph, F64(area.width), s => F64(text_width(s, size))) {
        labels.push(Label { text, at: Point { x: area.left, y: top + size / 2 }, size, color })
        top += size * 7 / 5
      }

      top += size / 2
    }

    if top <= area.bottom() { return labels }
    size = size * 9 / 10
  }
}

// Turns a label half a turn about the middle of an area.
pub fn Label.upside_down_in(self, area: Area) -> Label {
  at = Point { x: area.left + area.right() - @at.x, y: area.top + area.bottom() - @at.y }
  Label { ..self, at, is_upside_down: true }
}

fn Label.svg(self) -> Html {
  baseline = @at.y + @size * 36 / 100
  weight = if @is_bold { 700 } else { 400 }
  text: Html = """
    <text x="{@at.x}" y="{baseline}" font-size="{@size}" font-weight="{weight}" text-anchor="{@anchor.name}" fill="#{@color.hex()}">{@text}</text>
    """
  if @is_upside_down {
    "<g transform=\"rotate(180 {@at.x} {@at.y})\">{text}</g>\n"
  } else {
    "{text}\n"
  }
}

fn Shape.svg(self) -> Html {
  match self {
    :block(area, color) => """
      <rect x="{area.left}" y="{area.top}" width="{area.width}" height="{area.height}" fill="#{color.hex()}"/>

      """
    :stroke(from, to, thickness, color) => """
      <line x1="{from.x}" y1="{from.y}" x2="{to.x}" y2="{to.y}" stroke-width="{thickness}" stroke="#{color.hex()}"/>

      """
    :label(label) => label.svg()
  }
}

fn Page.svg(self) -> Html {
  "<svg viewBox=\"0 0 {width} {height}\">\n{@shapes.map(shape => shape.svg())}</svg>\n"
}

const style: Html = embed "style.html"

// Returns a whole HTML file, which needs no other file.
pub fn document(title: Str, language_tag: Str, pages: [Page]) -> Text {
  html: Html = """
    <!doctype html>
    <html lang="{language_tag}">
    <head>
    <meta charset="utf-8">
    <meta name="viewport" content="width=device-width, initial-scale=1">
    <title>{title}</title>
    {style}</head>
    <body>
    {pages.map(page => page.svg())}</body>
    </html>

    """
  html.into_text()
}
