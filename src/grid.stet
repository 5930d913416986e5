// Rectangles of squares, and the rows and columns that run through them. Positions count from 0.

// The spec asks for small drawings. NOTES.md says how we read that.
pub const max_side = 100

pub type Side = Int where 1 <= it <= max_side
pub data Square { row: Int, column: Int }
pub type Line = row(Int) | column(Int)

// Rows are read from the left, and columns from the top.
pub fn Line.square(self, at: Int) -> Square {
  match self {
    :row(row) => Square { row, column: at }
    :column(column) => Square { row: at, column }
  }
}

pub fn Line.crossing(self, at: Int) -> Line {
  match self {
    :row(_) => :column(at)
    :column(_) => :row(at)
  }
}

pub type Grid<T> { pub readonly width: Side, pub readonly height: Side, rows: List<List<T>> }
  claim @rows.size == @height and every row in @rows { row.size == @width }

pub fn Grid.filled_by<T>(width: Side, height: Side, item: fn(Square) -> T) -> Grid<T> {
  rows =
    List.filled_by(height, row => List.filled_by(width, column => item(Square { row, column })))
  Grid { width, height, rows }
}

pub fn Grid.at<T: Copy>(self, square: Square) -> T { @rows[square.row][square.column] }

pub fn Grid.length_of<T>(self, line: Line) -> Side {
  match line {
    :row(_) => @width
    :column(_) => @height
  }
}

pub fn Grid.along<T: Copy>(self, line: Line) -> List<T> {
  List.filled_by(@length_of(line), at => @at(line.square(at)))
}

pub fn Grid.put<T>(edit self, square: Square, take item: T) {
  @rows[square.row][square.column] = item
}

pub fn Grid.put_along<T: Plain>(edit self, line: Line, items: [T]) {
  for at, item in items { @put(line.square(at), item) }
}

// The rows, and then the columns.
pub fn Grid.lines<T>(self) -> List<Line> {
  List.filled_by(@height, row => Line.row(row))
    + List.filled_by(@width, column => Line.column(column))
}

pub fn Grid.count<T>(self, test: fn(T) -> Bool) -> Int { @rows.sum(row => row.count(test)) }

// All the squares, in reading order.
pub fn Grid.squares<T>(self) -> List<Square> {
  List.filled_by(@height * @width, at => Square { row: at / @width, column: at % @width })
}
