// Draws a canvas as lines of text, with two characters for each pixel so that it looks square.
import ./canvas { Canvas, Ground, Paint }
import ./grid { Pixel, height, width }

// `style` holds the parameters of a terminal's color code.
table Look       | glyph: Str | style: Str {
  blank          | " ."       | "90"
  shape          | "::"       | "1"
  frame          | "##"       | "90;100"
  player_ink     | "XX"       | "30;106"
  computer_ink   | "OO"       | "30;105"
  player_gap     | "><"       | "30;103"
  computer_gap   | "()"       | "30;103"
  player_fill    | "//"       | "96;44"
  computer_fill  | "=="       | "95;41"
  player_spill   | " ~"       | "36"
  computer_spill | " ~"       | "35"
}

// A gap stays visible when it's painted, so that it can be seen where the paint got out.
table look_of(ground: Ground, paint: Paint?) -> Look {
  :frame          | _                                         => :frame
  :ink(:player)   | _                                         => :player_ink
  :ink(:computer) | _                                         => :computer_ink
  :gap(:player)   | _                                         => :player_gap
  :gap(:computer) | _                                         => :computer_gap
  :blank          | none                                      => :blank
  :blank          | some(Paint { side: :player, held: true }) => :player_fill
  :blank          | some(Paint { side: :computer, held: true }) => :computer_fill
  :blank          | some(Paint { side: :player, held: false }) => :player_spill
  :blank          | some(Paint { side: :computer, held: false }) => :computer_spill
}

fn Look.text(self, has_color: Bool) -> Text {
  if has_color { "\u{1b}[{@style}m{@glyph}\u{1b}[0m" } else { @glyph }
}

// What's printed beside the canvas, from its first row down.
const key: List<(Look, Text)> = [
  (:player_ink, "your ink"),
  (:player_gap, "your gap"),
  (:player_fill, "your fill"),
  (:computer_ink, "its ink"),
  (:computer_gap, "its gap"),
  (:computer_fill, "its fill"),
  (:player_spill, "a spill"),
  (:frame, "solid frame"),
  (:shape, "a shape to pour"),
]

// Marks the pixels of `shapes`, which are those on offer.
pub fn render(canvas: Canvas, shapes: [List<Pixel>], has_color: Bool) -> List<Text> {
  var looks = List.filled_by(grid.pixel_count, at => look_of(canvas.ground[at], canvas.paint[at]))
  for shape in shapes {
    for pixel in shape { looks[pixel] = :shape }
  }

  letters = "   " + List.filled_by(width, column => " {grid.column_letter(column)}").join("")
  var lines: List<Text> = [letters]
  for row in 0..height {
    number = "{row + 1}".pad_start(2)
    pixels = looks[row * width..(row + 1) * width].map(look => look.text(has_color)).join("")
    var line = "{number} {pixels} {number}"
    if key.get(row) is some((look, meaning)) and (look is not :shape or not shapes.is_empty()) {
      line.add("   {look.text(has_color)} {meaning}")
    }

    lines.push(line)
  }

  lines + [letters]
}
