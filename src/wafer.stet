// Wafers and their maps.

pub table Die | symbol: u8 {
  untested    | '-'
  passed      | '.'
  failed      | 'X'
}

// The grid that a wafer's dies lie on. Positions are numbered row by row, from the top left.
pub data Grid { width: Int, height: Int } where width > 0, height > 0

pub fn Grid.size(self) -> Size { @width * @height }

// Where a position's center lies, on a wafer that fills the grid and has a radius of 1.
pub fn Grid.point(self, position: Size) -> (F64, F64) {
  (column, row) = (position % @width, position / @width)
  (F64(2 * column + 1) / F64(@width) - 1.0, F64(2 * row + 1) / F64(@height) - 1.0)
}

pub fn Grid.radius(self, position: Size) -> F64 {
  (x, y) = @point(position)
  (x * x + y * y).sqrt()
}

// `dies` has one item for each position of the grid. A position off the wafer is untested.
pub data Wafer { name: Text, lot: Text? = none, machines: List<Text>, dies: List<Die> }

// Writes the wafer in the form that the parser reads.
pub fn Wafer.to_text(self, grid: Grid) -> Text {
  var text = "wafer {@name}\n"
  if @lot is some(lot) { text.add("lot {lot}\n") }
  text.add("machines {@machines.join(" ")}\n")
  for row in @dies.chunks(grid.width) {
    for die in row { text.push(die.symbol) }
    text.push('\n')
  }

  text
}
