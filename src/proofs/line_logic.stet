part of line_logic

// First, a line fits a clue just if its outline is the clue's pattern.

spec fn ink_squares(ink: Color, count: Int) -> [Color] {
  claim result.size == max(count, 0) and every color in result { color == ink }

  if count <= 0 { [] } else { ink_squares(ink, count - 1) + [ink] }
}

// Gaps are at both ends and never side by side, and there's one wherever the ink changes.
spec fn is_pattern(pattern: [Color]) -> Bool {
  pattern.size > 0
    and pattern[0] == blank
    and pattern[pattern.size - 1] == blank
    and every slot in 1..pattern.size {
      (pattern[slot] == pattern[slot - 1])
        == (pattern[slot] != blank and pattern[slot - 1] != blank)
    }
}

spec fn pattern_of(clue: [Run]) -> [Color] {
  claim is_pattern(result)
  claim (result.size == 1) == (clue.size == 0)

  run = clue.last() else return [blank]
  pattern_of(clue[..clue.size - 1]) + ink_squares(run.ink, run.length) + [blank]
}

// The slots that a line's squares walk over: one blank for each gap, even between touching runs.
spec fn outline(squares: [Color]) -> [Color] {
  claim result.size > 0 and result[0] == blank
  claim result[result.size - 1] == (squares.last() else blank)

  color = squares.last() else return [blank]
  before = outline(squares[..squares.size - 1])
  previous = before[before.size - 1]
  if color == blank and previous == blank { return before }
  if color == blank or previous == blank or color == previous { return before + [color] }
  before + [blank, color]
}

spec fn closed_outline(squares: [Color]) -> [Color] {
  if (squares.last() else blank) == blank { outline(squares) } else { outline(squares) + [blank] }
}

// Takes the last filled slot out of a pattern, with its gap if it was a whole run.
spec fn shortened(pattern: [Color]) -> [Color] {
  if pattern.size < 3 { return pattern }
  before = pattern[..pattern.size - 2]
  if before[before.size - 1] == blank { before } else { before + [blank] }
}

proof fn end_of_pattern(clue: [Run]) {
  require clue.size > 0

  spec pattern = pattern_of(clue)
  claim pattern.size >= 3 and pattern[pattern.size - 2] == clue[clue.size - 1].ink
  claim (pattern[pattern.size - 3] == blank) == (clue[clue.size - 1].length == 1)
  claim shortened(pattern) == pattern_of(clues.without_last_square(clue))
}

proof fn fits_means_same_outline(clue: [Run], squares: [Color]) {
  decreases squares.size
  claim fits(clue, squares) == (closed_outline(squares) == pattern_of(clue))

  if squares.size == 0 { return }
  before = squares[..squares.size - 1]
  if squares[squares.size - 1] == blank {
    fits_means_same_outline(clue, before)
    return
  }

  if clue.size == 0 { return }
  end_of_pattern(clue)
  fits_means_same_outline(clues.without_last_square(clue), before)
}

// Second, the outline grows just as a walk moves.

spec fn is_move(pattern: [Color], from: Int, to: Int) -> Bool {
  0 <= from <= to < pattern.size
    and ((to == from and pattern[to] == blank)
      or to == from + 1
      or (to == from + 2 and pattern[from + 1] == blank and pattern[from] != pattern[to]))
}

spec fn slot_after(squares: [Color]) -> Int { outline(squares).size - 1 }

spec fn is_on_track(pattern: [Color], squares: [Color]) -> Bool {
  slot_after(squares) < pattern.size
    and every slot in 0..=slot_after(squares) { outline(squares)[slot] == pattern[slot] }
}

proof fn fits_means_walk_ends(clue: [Run], squares: [Color]) {
  claim fits(clue, squares)
    == (is_on_track(pattern_of(clue), squares) and slot_after(squares) >= pattern_of(clue).size - 2)

  fits_means_same_outline(clue, squares)
}

// Third, the two passes of `narrow` find exactly the slots that some whole walk visits.

spec fn is_reached(pattern: [Color], known: [ColorSet], count: Int, slot: Int) -> Bool {
  decreases count

  if not (0 <= slot < pattern.size and 0 <= count <= known.size) { return false }
  if count == 0 { return slot == 0 }
  known[count - 1].has(pattern[slot])
    and ((is_move(pattern, slot, slot) and is_reached(pattern, known, count - 1, slot))
      or (is_move(pattern, slot - 1, slot) and is_reached(pattern, known, count - 1, slot - 1))
      or (is_move(pattern, slot - 2, slot) and is_reached(pattern, known, count - 1, slot - 2)))
}

spec fn is_live(pattern: [Color], known: [ColorSet], count: Int, slot: Int) -> Bool {
  decreases known.size - count
  claim if result { is_reached(pattern, known, count, slot) }

  if count > known.size or not is_reached(pattern, known, count, slot) { return false }
  if count == known.size { return slot >= pattern.size - 2 }
  (is_move(pattern, slot, slot) and is_live(pattern, known, count + 1, slot))
    or (is_move(pattern, slot, slot + 1) and is_live(pattern, known, count + 1, slot + 1))
    or (is_move(pattern, slot, slot + 2) and is_live(pattern, known, count + 1, slot + 2))
}

spec fn lists_reached(pattern: [Color], known: [ColorSet], count: Int, slots: [Bool]) -> Bool {
  slots.size == pattern.size
    and every slot in 0..slots.size { slots[slot] == is_reached(pattern, known, count, slot) }
}

spec fn lists_live(pattern: [Color], known: [ColorSet], count: Int, slots: [Bool]) -> Bool {
  slots.size == pattern.size
    and every slot in 0..slots.size { slots[slot] == is_live(pattern, known, count, slot) }
}

proof fn walk_is_reached(pattern: [Color], known: [ColorSet], squares: [Color]) {
  require allows(known, squares), is_on_track(pattern, squares)
  decreases squares.size
  claim is_reached(pattern, known, squares.size, slot_after(squares))

  if squares.size == 0 { return }
  walk_is_reached(pattern, known, squares[..squares.size - 1])
}

proof fn way_is_live(clue: [Run], known: [ColorSet], squares: [Color], count: Int) {
  require is_way(clue, known, squares), 0 <= count <= known.size
  decreases known.size - count
  claim is_on_track(pattern_of(clue), squares[..count])
  claim is_live(pattern_of(clue), known, count, slot_after(squares[..count]))

  if count == known.size {
    fits_means_walk_ends(clue, squares)
  } else {
    way_is_live(clue, known, squares, count + 1)
  }

  walk_is_reached(pattern_of(clue), known, squares[..count])
}

spec fn slot_before(pattern: [Color], known: [ColorSet], count: Int, slot: Int) -> Int {
  if is_move(pattern, slot, slot) and is_reached(pattern, known, count - 1, slot) { return slot }
  if is_reached(pattern, known, count - 1, slot - 1) { slot - 1 } else { slot - 2 }
}

// The squares of one walk that gets to a slot.
spec fn walk_to(pattern: [Color], known: [ColorSet], count: Int, slot: Int) -> [Color] {
  decreases count

  if count <= 0 or not (0 <= slot < pattern.size) { return [] }
  walk_to(pattern, known, count - 1, slot_before(pattern, known, count, slot)) + [pattern[slot]]
}

proof fn walk_gets_there(pattern: [Color], known: [ColorSet], count: Int, slot: Int) {
  require is_pattern(pattern), is_reached(pattern, known, count, slot)
  decreases count

  spec squares = walk_to(pattern, known, count, slot)
  claim squares.size == count and allows(known, squares)
  claim is_on_track(pattern, squares) and slot_after(squares) == slot

  if count == 0 { return }
  from = slot_before(pattern, known, count, slot)
  walk_gets_there(pattern, known, count - 1, from)
}

proof fn live_walk_can_finish(clue: [Run], known: [ColorSet], squares: [Color], at: Int) {
  require known.size <= 1 << 48, 0 <= at < squares.size
  require allows(known, squares), is_on_track(pattern_of(clue), squares)
  require is_live(pattern_of(clue), known, squares.size, slot_after(squares))
  decreases known.size - squares.size
  claim is_possible(clue, known, at, squares[at])

  if squares.size == known.size {
    fits_means_walk_ends(clue, squares)
    return
  }

  pattern = pattern_of(clue)
  from = slot_after(squares)
  to = if is_move(pattern, from, from) and is_live(pattern, known, squares.size + 1, from) {
    from
  } else if is_live(pattern, known, squares.size + 1, from + 1) {
    from + 1
  } else {
    from + 2
  }

  live_walk_can_finish(clue, known, squares + [pattern[to]], at)
}

proof fn live_is_possible(clue: [Run], known: [ColorSet], at: Int, slot: Int) {
  require known.size <= 1 << 48, 0 <= at, 0 <= slot < pattern_of(clue).size
  require is_live(pattern_of(clue), known, at + 1, slot)
  claim is_possible(clue, known, at, pattern_of(clue)[slot])

  walk_gets_there(pattern_of(clue), known, at + 1, slot)
  live_walk_can_finish(clue, known, walk_to(pattern_of(clue), known, at + 1, slot), at)
}

proof fn possible_means_live(clue: [Run], known: [ColorSet], at: Int, color: Color, live: [Bool]) {
  require known.size <= 1 << 48, 0 <= at < known.size
  require lists_live(pattern_of(clue), known, at + 1, live)

  spec pattern = pattern_of(clue)
  spec is_listed = any slot in 0..pattern.size { live[slot] and pattern[slot] == color }
  claim is_possible(clue, known, at, color) == is_listed

  prove every slot in 0..pattern.size {
    if live[slot] { is_possible(clue, known, at, pattern[slot]) }
  } by {
    live_is_possible(clue, known, at, slot)
  }

  prove every squares: List<Color> {
    if is_way(clue, known, squares) and squares.get(at) == color { is_listed }
  } by {
    way_is_live(clue, known, squares, at + 1)
  }
}
