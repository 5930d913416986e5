// Rectangles of squares, and the rows and columns that run through them. Positions count from 0.

// The largest grid is a file's pixels. A drawing has a lower limit of its own.
pub const max_extent = 4096

pub type Extent = Int where 1 <= it <= max_extent
pub data Square { row: Int, column: Int }
pub type Line = row(Int) | column(Int)

// Rows are read from the left, and columns from the top.
pub fn Line.square(self, at: Int) -> Square {
  match self {
    :row(row) => Square { row, column: at }
    :column(column) => Square { row: at, column }
  }
}

pub spec fn Line.has(self, square: Square) -> Bool {
  self == :row(square.row) or self == :column(square.column)
}

pub spec fn Line.position_of(self, square: Square) -> Int {
  if self is :row(_) { square.column } else { square.row }
}

pub fn Line.crossing(self, at: Int) -> Line {
  match self {
    :row(_) => :column(at)
    :column(_) => :row(at)
  }
}

pub type Grid<T> { pub readonly width: Extent, pub readonly height: Extent, rows: List<List<T>> }
  claim @rows.size == @height and every row in @rows { row.size == @width }

pub fn Grid.filled_by<T: Plain>(width: Extent, height: Extent, item: fn(Square) -> T) -> Grid<T> {
  claim result.width == width and result.height == height
  claim every square: Square {
    if result.has(square) { identical(result.at(square), item(square)) }
  }

  rows =
    List.filled_by(height, row => List.filled_by(width, column => item(Square { row, column })))
  Grid { width, height, rows }
}

pub fn Grid.has<T>(self, square: Square) -> Bool {
  0 <= square.row < @height and 0 <= square.column < @width
}

pub fn Grid.has_line<T>(self, line: Line) -> Bool { @has(line.square(0)) }

pub spec fn same_size<T, U>(a: Grid<T>, b: Grid<U>) -> Bool {
  a.width == b.width and a.height == b.height
}

pub fn Grid.at<T: Plain>(self, square: Square) -> T {
  require @has(square)
  claim never panics

  @rows[square.row][square.column]
}

pub fn Grid.length_of<T>(self, line: Line) -> Extent {
  match line {
    :row(_) => @width
    :column(_) => @height
  }
}

pub fn Grid.along<T: Plain>(self, line: Line) -> List<T> {
  require @has_line(line)
  claim never panics
  claim result.size == @length_of(line)
  claim every at in 0..result.size { identical(result[at], @at(line.square(at))) }

  List.filled_by(@length_of(line), at => @at(line.square(at)))
}

pub fn Grid.put<T: Plain>(edit self, square: Square, item: T) {
  claim same_size(self, old self)
  claim every each: Square {
    if @has(each) {
      identical(@at(each), if each == square { item } else { (old self).at(each) })
    }
  }

  @rows[square.row][square.column] = item
}

pub fn Grid.put_along<T: Plain>(edit self, line: Line, items: [T]) {
  require items.size == @length_of(line)
  claim same_size(self, old self)
  claim every square: Square {
    if @has(square) {
      identical(
        @at(square),
        if line.has(square) { items[line.position_of(square)] } else { (old self).at(square) },
      )
    }
  }

  for at, item in items {
    invariant every square: Square {
      if @has(square) {
        is_done = line.has(square) and line.position_of(square) < at
        identical(
          @at(square),
          if is_done { items[line.position_of(square)] } else { (old self).at(square) },
        )
      }
    }

    @put(line.square(at), item)
  }
}

// The rows, and then the columns.
pub fn Grid.lines<T>(self) -> List<Line> {
  claim every line: Line { result.has(line) == @has_line(line) }

  lines = List.filled_by(@height, row => Line.row(row))
    + List.filled_by(@width, column => Line.column(column))
  prove every line: Line {
    if @has_line(line) {
      lines[
        match line {
          :row(row) => row
          :column(column) => @height + column
        }
      ] == line
    }
  }

  lines
}

pub fn Grid.all<T: Plain>(self, test: fn(T) -> Bool) -> Bool {
  claim result == every square: Square {
    if @has(square) { test(@at(square)) }
  }

  for row in 0..@height {
    for column in 0..@width {
      if not test(@at(Square { row, column })) { return false }
    }
  }

  true
}

pub fn Grid.count<T>(self, test: fn(T) -> Bool) -> Int { @rows.sum(row => row.count(test)) }

// All the squares, in reading order.
pub fn Grid.squares<T>(self) -> List<Square> {
  claim every square: Square { result.has(square) == @has(square) }

  squares = List.filled_by(@height * @width, at => Square { row: at / @width, column: at % @width })
  prove every square: Square {
    if @has(square) { squares[square.row * @width + square.column] == square }
  }

  squares
}
