// Wafers and their maps.

pub table Die | symbol: u8 {
  untested    | '-'
  passed      | '.'
  failed      | 'X'
}

// The grid that a wafer's dies lie on. Positions are numbered row by row, from the top left.
pub data Grid { width: Int, height: Int } where width > 0, height > 0

pub fn Grid.size(self) -> Size { @width * @height }

// `dies` has one item for each position of the grid. A position off the wafer is untested.
pub data Wafer { name: Text, machines: List<Text>, dies: List<Die> }

// Wafers that are studied together.
pub data Batch { grid: Grid, wafers: List<Wafer> }
