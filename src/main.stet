import ./grid

fn main() {
  Console.print("One Missing Pixel, on a canvas from a1 to {grid.name_of(grid.pixel_count - 1)}")
}
