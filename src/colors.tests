// The light that a color gives, and the contrast between two, as WCAG defines them.
fn luminance(color: Rgb) -> F64 {
  light = [color.red, color.green, color.blue].map(level => {
    share = F64(level) / 255.0
    if share <= 0.04045 { share / 12.92 } else { ((share + 0.055) / 1.055).pow(2.4) }
  })

  0.2126 * light[0] + 0.7152 * light[1] + 0.0722 * light[2]
}

fn contrast_ratio(a: Rgb, b: Rgb) -> F64 {
  (max(luminance(a), luminance(b)) + 0.05) / (min(luminance(a), luminance(b)) + 0.05)
}

test "a clue's number can be read on any ink" {
  levels = List.filled_by(18, at => u8(15 * at))
  for red in levels {
    for green in levels {
      for blue in levels {
        ink = Rgb { red, green, blue }
        expect contrast_ratio(ink, ink.contrast()) >= 3.0
      }
    }
  }
}

test "bright green takes black, and deep red takes white" {
  expect Rgb { red: 0, green: 229, blue: 0 }.contrast() == black
  expect Rgb { red: 200, green: 16, blue: 46 }.contrast() == white
}
