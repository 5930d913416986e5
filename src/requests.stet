// The starters that the artist asks for on the command line.
import big { Nat }
import ./drawing { Picture }
import ./grid { Square }

// The row and the column count from 1. However large they are, they're only beyond the edge.
pub data Request { file: Text, row: Nat, column: Nat }

pub Request is Shown {
  fn text(self) -> Text { "{@file}:{@row},{@column}" }
}

pub Request is FromText {
  misfit = "has to be FILE:ROW,COLUMN, such as cat.png:5,15, where both count from 1"

  fn read(text: Str) -> Request? {
    (file, some(place)) = text.cut_last(':') else return none
    (row, some(column)) = place.cut(',') else return none
    Request { file, row: try parse_ordinal(row), column: try parse_ordinal(column) }
  }
}

fn parse_ordinal(digits: Str) -> Nat? {
  number = try Nat.parse_decimal(digits, digits.size)
  if number.is_zero() { none } else { number }
}

// Returns a position that counts from 0, or none if it's beyond the edge.
fn position_within(ordinal: Nat, length: Int) -> Int? {
  claim every position: Int {
    (result == position)
      == (0 <= position < length and ordinal.to_u64() is some(number) and number == position + 1)
  }

  number = try Int.of(try ordinal.to_u64())
  if 1 <= number <= length { number - 1 } else { none }
}

fn Request.square_in(self, picture: Picture) -> Square? {
  claim if result is some(square) { picture.has(square) }

  Square {
    row: try position_within(@row, picture.height),
    column: try position_within(@column, picture.width),
  }
}

pub data Outside { request: Request }

pub fn Outside.message(self) -> Text {
  "row {@request.row}, column {@request.column} is outside the puzzle"
}

// Returns the squares that are asked for in one file's picture, each once, in the order given.
pub fn squares_for(requests: [Request], file: Str, picture: Picture) -> List<Square> {
  // They're just the squares that were asked for under this name.
  claim if succeeds {
    every square: Square {
      result.has(square) == any request in requests {
        request.file == file and request.square_in(picture) == square
      }
    }
  }

  claim fails
    == any request in requests { request.file == file and request.square_in(picture) is none }

  var squares = List<Square>()
  for request in requests {
    if request.file != file { continue }
    squares.push_unique(request.square_in(picture) else fail Outside { request })
  }

  squares
}
