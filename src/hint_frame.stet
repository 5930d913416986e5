// How much of a page a hint takes, and where its board and its words go.
import ./diagram { Diagram }
import ./drawing { Drawing }
import ./page { Area, body, mm }

// A hint is as wide as the page's body. Its words are beside its board or below it.
pub data Frame { height: Int, has_words_below: Bool }

// A third of a page, a half, two thirds and all of it, from the least room to the most.
const frames: List<Frame> = [
  Frame { height: body.height / 3, has_words_below: false },
  Frame { height: body.height / 3, has_words_below: true },
  Frame { height: body.height / 2, has_words_below: false },
  Frame { height: body.height / 2, has_words_below: true },
  Frame { height: body.height * 2 / 3, has_words_below: false },
  Frame { height: body.height * 2 / 3, has_words_below: true },
  Frame { height: body.height, has_words_below: false },
  Frame { height: body.height, has_words_below: true },
]

// A drawing with a longer side than this gets a page for each hint.
const largest_to_share = 50

const gap = 6 * mm
const heading_height = 11 * mm
const words_height = 56 * mm  // when they're below the board

// The nudge is upright, with room for a heading above it. The answer is upside down.
pub data Parts { board: Area, nudge: Area, answer: Area }

pub fn Frame.parts(self, top: Int) -> Parts {
  left_half = Area { ..body, top, width: body.width / 2, height: @height - gap }
  right_half = Area { ..left_half, left: left_half.right() + gap, width: left_half.width - gap }
  if @has_words_below {
    board = Area { ..left_half, width: body.width, height: left_half.height - words_height - gap }
    answer = Area { ..right_half, top: board.bottom() + gap, height: words_height }
    nudge = Area {
      ..answer,
      left: body.left,
      top: answer.top + heading_height,
      height: words_height - heading_height,
    }

    return Parts { board, nudge, answer }
  }

  nudge = Area { ..right_half, top: top + heading_height, height: @height * 3 / 10 }
  answer = Area { ..nudge, top: nudge.bottom(), height: right_half.bottom() - nudge.bottom() }
  Parts { board: left_half, nudge, answer }
}

pub fn Frame.diagram(self, drawing: Drawing, top: Int) -> Diagram {
  Diagram.fit(drawing, @parts(top).board)
}

// Returns the smallest frame that gives 3 mm squares, or for a large drawing the best whole page.
pub fn Frame.of(drawing: Drawing) -> Frame {
  claim if drawing.picture.width <= 50 and drawing.picture.height <= 50 {
    every top in 0..page.height { result.diagram(drawing, top).side >= 3 * mm }
  } else {
    result.height == body.height
  }

  frame = if max(drawing.picture.width, drawing.picture.height) <= largest_to_share {
    frames.first_where(each => not each.diagram(drawing, body.top).is_cramped())
  } else {
    frames
      .filter(each => each.height == body.height)
      .max_by(each => each.diagram(drawing, body.top).side)
  }

  // So the claim above doesn't rest on this panic.
  prove frame is not none
  frame else panic("a whole page has room for 50 squares a side")
}
