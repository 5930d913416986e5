const red = Rgb { red: 200, green: 16, blue: 6 }

test "each shape becomes one line of SVG" {
  var page = Page {}
  page.fill(Area { left: 1, top: 2, width: 3, height: 4 }, red)
  page.stroke(Point { x: 1, y: 2 }, Point { x: 3, y: 4 }, 5, red)
  page.write(Label { text: "7", at: Point { x: 1, y: 2 }, size: 100, anchor: :middle })
  expect page.svg().text().lines() == [
    `<svg viewBox="0 0 21000 29700">`,
    `<rect x="1" y="2" width="3" height="4" fill="#c81006"/>`,
    `<line x1="1" y1="2" x2="3" y2="4" stroke-width="5" stroke="#c81006"/>`,
    `<text x="1" y="38" font-size="100" font-weight="400" text-anchor="middle" fill="#000000">7</text>`,
    `</svg>`,
  ]
}

test "a title can't add markup" {
  var page = Page {}
  page.write(Label { text: "<script>", at: Point { x: 0, y: 0 }, size: 1 })
  html = document("</title><script>", "en", [page, Page {}])
  expect not html.contains("<script>")
  expect html.count("<svg ") == 2
}

test "a text is only shrunk if it doesn't fit" {
  expect size_to_fit("abc", 300, 600) == 300
  expect size_to_fit("abcdef", 300, 600) == 150
  expect size_to_fit("", 300, 0) == 300
}

test "an upside-down label turns about its own point" {
  label = Label { text: "7", at: Point { x: 1, y: 2 }, size: 100, is_upside_down: true }
  expect label.svg().text().starts_with(`<g transform="rotate(180 1 2)"><text x="1" y="38"`)
}

test "a long text is shrunk, and not cut" {
  area = Area { left: 0, top: 0, width: 84 * mm, height: 39 * mm }
  sentences = List.filled_by(27, at => "Squares {at}, 40–41, 70, 99 are color A.")
  labels = flow(sentences, area, 4 * mm)
  expect labels.map(label => label.text).join(" ") == sentences.join(" ")
  expect labels.all(label => 0 < label.upside_down_in(area).at.y < area.bottom())
}
