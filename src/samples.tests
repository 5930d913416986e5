// Drawings for the tests of every module.
import ./drawing { Drawing }
import ./text_drawing

// Reads rows such as "a.b/.#.", where a, b and c are three colors besides black.
pub fn sketch(rows: Str) -> Drawing {
  text = "a = #c8102e\nb = #1d4e9e\nc = #f2c94c\n{rows.replace("/", "\n")}"
  text_drawing.parse(text, "Sketch") catch _ { panic("the sketch isn't a drawing") }
}
