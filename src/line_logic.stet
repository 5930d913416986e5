// Works out all that follows about one row or column from its clue.
//
// A clue is spelled out as a pattern of slots, with one for each filled square and one for each
// gap. For "2, 1" that's `. # # . # .`. A way to fill in the line is a walk along the pattern, one
// square at a time, and a square can have a color just if some walk gives it that color.
part proofs/line_logic

import ./clues { Run, fits }
import ./color_set { ColorSet, no_color }
import ./colors { Color, blank }

// Each of these squares has a color that's still open to it.
pub spec fn allows(known: [ColorSet], squares: [Color]) -> Bool {
  squares.size <= known.size and every at in 0..squares.size { known[at].has(squares[at]) }
}

// These squares fill the whole line, and agree with its clue and with what's known.
pub spec fn is_way(clue: [Run], known: [ColorSet], squares: [Color]) -> Bool {
  squares.size == known.size and allows(known, squares) and fits(clue, squares)
}

// Reasoning on this line alone can't rule out this color for this square.
pub spec fn is_possible(clue: [Run], known: [ColorSet], at: Int, color: Color) -> Bool {
  any squares: List<Color> { is_way(clue, known, squares) and squares.get(at) == color }
}

fn pattern_for(clue: [Run]) -> List<Color> {
  claim result == pattern_of(clue)

  var pattern: List<Color> = [blank]
  for run in clue {
    pattern.grow_by(run.length, run.ink)
    pattern.push(blank)
  }

  pattern
}

// A walk may stay in a gap, move on by one slot, or skip a gap between two different inks.
inline fn can_skip_gap(pattern: [Color], gap: Int) -> Bool {
  0 < gap < pattern.size - 1 and pattern[gap] == blank and pattern[gap - 1] != pattern[gap + 1]
}

// Given the slots that a walk may be in, returns those that it may be in after one more square.
fn step_forward(pattern: [Color], slots: [Bool], square: ColorSet) -> List<Bool> {
  List.filled_by(pattern.size, slot => {
    is_entered = (slots[slot] and pattern[slot] == blank)
      or (slot >= 1 and slots[slot - 1])
      or (slot >= 2 and slots[slot - 2] and can_skip_gap(pattern, slot - 1))
    is_entered and square.has(pattern[slot])
  })
}

// Returns those of the `earlier` slots from which a walk can get to one of the `later` ones.
fn step_back(pattern: [Color], earlier: [Bool], later: [Bool]) -> List<Bool> {
  List.filled_by(pattern.size, slot => {
    earlier[slot]
      and ((later[slot] and pattern[slot] == blank)
        or (slot + 1 < pattern.size and later[slot + 1])
        or (slot + 2 < pattern.size and later[slot + 2] and can_skip_gap(pattern, slot + 1)))
  })
}

fn colors_in(pattern: [Color], slots: [Bool]) -> ColorSet {
  proved require slots.size == pattern.size
  claim every color: Color {
    result.has(color) == any slot in 0..pattern.size { slots[slot] and pattern[slot] == color }
  }

  var colors = no_color
  for slot, color in pattern {
    if slots[slot] { colors = colors.plus(color) }
  }

  colors
}

// Crosses out each color that no way of filling in the line would give its square.
pub fn narrow(clue: [Run], known: [ColorSet]) -> List<ColorSet> {
  claim result.size == known.size
  claim every at in 0..known.size {
    every color: Color { result[at].has(color) == is_possible(clue, known, at, color) }
  }

  pattern = pattern_for(clue)

  // reached[n] has the slots that a walk can be in after n squares.
  var reached: List<List<Bool>> = [List.filled_by(pattern.size, slot => slot == 0)]
  for at, square in known {
    invariant reached.size == at + 1
    invariant every count in 0..=at { lists_reached(pattern, known, count, reached[count]) }

    next = step_forward(pattern, reached[at], square)
    reached.push(next)
  }

  // Going back, keep only the slots from which the walk can end in the last run or the last gap.
  var live =
    List.filled_by(pattern.size, slot => { reached[known.size][slot] and slot >= pattern.size - 2 })

  var narrowed = List.filled(known.size, no_color)
  for at in reverse 0..known.size {
    invariant lists_live(pattern, known, at, live) and narrowed.size == known.size

    narrowed[at] = colors_in(pattern, live)
    prove every color: Color {
      narrowed[at].has(color) == is_possible(clue, known, at, color)
    } by {
      possible_means_live(clue, known, at, color, live)
    }

    live = step_back(pattern, reached[at], live)
  }

  narrowed
}
