// A machine winds down the page: left to right, down a row, right to left, and so on.
pub type Heading = right | left | down

// Rows and columns count from 1, as in a CSS grid. `heading` is the way to the next step.
pub data Spot { row: Int, column: Int, heading: Heading }

pub fn spot(position: Size, columns: Size) -> Spot {
  require columns > 0

  (row, along) = (position / columns, position % columns)
  goes_right = row % 2 == 0
  Spot {
    row: row + 1,
    column: if goes_right { along + 1 } else { columns - along },
    heading: if along == columns - 1 { :down } else if goes_right { :right } else { :left },
  }
}

test "each step's heading leads to the next step's spot" {
  (position, columns) = (each(0..14), each(2, 3))
  (here, next) = (spot(position, columns), spot(position + 1, columns))
  expect 1 <= here.column <= columns
  expect (next.row, next.column) == match here.heading {
    :right => (here.row, here.column + 1)
    :left => (here.row, here.column - 1)
    :down => (here.row + 1, here.column)
  }
}
