// Draws a canvas as lines of text, with two characters for each pixel so that it looks square.
import ./canvas { Canvas, Ground, Paint }
import ./grid { Pixel, height, width }

// The rows have a line of column letters above them, and another below.
pub const line_count = height + 2

// `style` holds the parameters of a terminal's color code.
table Look       | glyph: Str | style: Str {
  blank          | " ."       | "90"
  shape          | "::"       | "1"
  frame          | "##"       | "90;100"
  player_ink     | "XX"       | "30;106"
  computer_ink   | "OO"       | "30;105"
  player_gap     | "><"       | "30;103"
  computer_gap   | "()"       | "30;103"
  player_fill    | "//"       | "96;44"
  computer_fill  | "=="       | "95;41"
  player_spill   | " ~"       | "36"
  computer_spill | " ~"       | "35"
}

// A gap stays visible when it's painted, so that it can be seen where the paint got out.
table look_of(ground: Ground, paint: Paint?) -> Look {
  :frame          | _                                         => :frame
  :ink(:player)   | _                                         => :player_ink
  :ink(:computer) | _                                         => :computer_ink
  :gap(:player)   | _                                         => :player_gap
  :gap(:computer) | _                                         => :computer_gap
  :blank          | none                                      => :blank
  :blank          | some(Paint { side: :player, held: true }) => :player_fill
  :blank          | some(Paint { side: :computer, held: true }) => :computer_fill
  :blank          | some(Paint { side: :player, held: false }) => :player_spill
  :blank          | some(Paint { side: :computer, held: false }) => :computer_spill
}

fn Look.text(self, has_color: Bool) -> Text {
  if has_color { "\u{1b}[{@style}m{@glyph}\u{1b}[0m" } else { @glyph }
}

// What's printed beside the canvas, from its first row down.
const key: List<(Look, Text)> = [
  (:player_ink, "your ink"),
  (:player_gap, "your gap"),
  (:player_fill, "your fill"),
  (:computer_ink, "its ink"),
  (:computer_gap, "its gap"),
  (:computer_fill, "its fill"),
  (:player_spill, "a spill"),
  (:frame, "solid frame"),
  (:shape, "a shape to pour"),
]

// What a pixel has to look like, in the key's own terms.
pub spec fn glyph_for(ground: Ground, paint: Paint?) -> [u8] {
  match ground {
    :gap(side) => if side is :player { "><" } else { "()" }
    :ink(side) => if side is :player { "XX" } else { "OO" }
    :frame => "##"
    :blank => match paint {
      none => " ."
      some(coat) => if not coat.held { " ~" } else if coat.side is :player { "//" } else { "==" }
    }
  }
}

// Each pixel is in its place, below the line of letters and after its row's number.
pub spec fn shows(lines: [Text], canvas: Canvas) -> Bool {
  lines.size == line_count and every pixel: Pixel {
    appears_at(
      lines[1 + pixel / width],
      glyph_for(canvas.ground[pixel], canvas.paint[pixel]),
      3 + 2 * (pixel % width),
    )
  }
}

// Returns a row's pixels between its numbers, and then its line of the key.
fn row_line(row: Int, looks: [Look], has_shapes: Bool, has_color: Bool) -> Text {
  require 0 <= row < height
  claim if not has_color {
    every column, look in looks { appears_at(result, look.glyph, 3 + 2 * column) }
  }

  number = "{row + 1}".pad_start(2)
  var line = "{number} "
  for done, look in looks {
    invariant if not has_color {
      line.size == 3 + 2 * done
        and every column in 0..done { appears_at(line, looks[column].glyph, 3 + 2 * column) }
    }

    line.add(look.text(has_color))
  }

  line.add(" {number}")
  if key.get(row) is some((look, meaning)) and (look is not :shape or has_shapes) {
    line.add("   {look.text(has_color)} {meaning}")
  }

  line
}

// Marks the pixels of `shapes`, which are those on offer.
pub fn render(canvas: Canvas, shapes: [List<Pixel>], has_color: Bool) -> List<Text> {
  claim result.size == line_count
  claim if shapes.is_empty() and not has_color { shows(result, canvas) }

  var looks = List.filled_by(grid.pixel_count, at => look_of(canvas.ground[at], canvas.paint[at]))
  for shape in shapes {
    invariant if shapes.is_empty() {
      every pixel: Pixel {
        looks[pixel].glyph == glyph_for(canvas.ground[pixel], canvas.paint[pixel])
      }
    }

    for pixel in shape { looks[pixel] = :shape }
  }

  letters = "   " + List.filled_by(width, column => " {grid.column_letter(column)}").join("")
  rows = List.filled_by(
    height,
    row => row_line(row, looks[row * width..(row + 1) * width], not shapes.is_empty(), has_color),
  )
  [letters] + rows + [letters]
}
