// Where the canvas's pixels are, what they're called, and which of them share an edge.

pub const width = 26
pub const height = 13
pub const pixel_count = width * height

// Pixels are numbered in reading order.
pub type Pixel = Int where 0 <= it < pixel_count

// A set of pixels.
pub type Mask = [Bool; pixel_count]

pub fn mask_where(is_in: fn(Pixel) -> Bool) -> Mask {
  claim every pixel: Pixel { result[pixel] == is_in(pixel) }

  var mask: Mask = [false; pixel_count]
  for pixel in 0..pixel_count { mask[pixel] = is_in(pixel) }
  mask
}

pub fn column_of(pixel: Pixel) -> Int { pixel % width }
pub fn row_of(pixel: Pixel) -> Int { pixel / width }

pub fn pixel_at(column: Int, row: Int) -> Pixel? {
  if 0 <= column < width and 0 <= row < height { row * width + column } else { none }
}

// Two pixels share an edge if they're one step apart, along a row or a column.
pub spec fn share_edge(a: Int, b: Int) -> Bool {
  (a / width == b / width and (a == b + 1 or b == a + 1)) or a == b + width or b == a + width
}

// Returns the pixels to the left, to the right, above and below, with none for each that's off the
// canvas.
pub fn neighbors(pixel: Pixel) -> [Pixel?; 4] {
  claim every other: Pixel { share_edge(pixel, other) == result.has(other) }

  [
    if column_of(pixel) > 0 { pixel - 1 } else { none },
    if column_of(pixel) < width - 1 { pixel + 1 } else { none },
    if row_of(pixel) > 0 { pixel - width } else { none },
    if row_of(pixel) < height - 1 { pixel + width } else { none },
  ]
}

pub fn column_letter(column: Int) -> Char { Char(u8('a' + column)) }

// Returns a name such as "c4", for the third column of the fourth row.
pub fn name_of(pixel: Pixel) -> Text { "{column_letter(column_of(pixel))}{row_of(pixel) + 1}" }

pub fn pixel_named(name: Str) -> Pixel? {
  letter = try name.get(0)
  if letter is not 'a'..='z' { return none }
  row_number = try Size.of(try name[1..].parse_digits(10))
  pixel_at(Int(letter) - 'a', row_number - 1)
}
