// Lets tests find the picture in what's printed.

const column_letters = "    a b c d e f g h i j k l m n o p q r s t u v w x y z"
const row_count = 13

// `picture` is the canvas's rows, between two lines of column letters.
pub data Screen { above: List<Text>, picture: List<Text>, below: List<Text> }

pub fn has_picture(text: Str) -> Bool { text.contains(column_letters) }

pub fn Screen.new(text: Str) -> Screen {
  lines = text.lines().map(line => copy line)
  top = lines.find(column_letters) else panic("there's no picture")
  bottom = top + row_count + 1
  expect lines[bottom] == column_letters
  Screen { above: lines[..top], picture: lines[top..=bottom], below: lines[bottom + 1..] }
}

// Returns a pixel's two characters, in a picture that has no color. Both numbers count from 0.
pub fn Screen.cell(self, column: Int, row: Int) -> Str {
  after_number = @picture[row + 1]["13 ".size..]
  after_number[2 * column..2 * column + 2]
}
