test "text is centered, upright and reads from left to right" {
  drawn = paths("L T", Point { x: 100.0, y: 50.0 }, 12.0, 1.0)
  expect drawn.map(path => path.map(point => (point.x, point.y))) == [
    [(87.0, 56.0), (87.0, 44.0), (95.0, 44.0)],
    [(105.0, 56.0), (113.0, 56.0)],
    [(109.0, 56.0), (109.0, 44.0)],
  ]
}

test "every printable character has a glyph of its own, on the grid" {
  var seen = Set<Text>()
  for code in u8(' ')..=u8('~') {
    strokes = glyph(Char(code)) else panic("no glyph for {code}")
    expect seen.add(strokes)
    for stroke in strokes.words() {
      expect stroke.size % 2 == 0
      for at in 0..stroke.size by 2 {
        expect stroke[at] is '0'..='4' and stroke[at + 1] is '0'..='8'
      }
    }
  }
}

expect paths("café", Point { x: 0.0, y: 0.0 }, 6.0, 1.0) fails NoGlyph { character: 'é' }

test "a glyph's rows count from the baseline, and it's as wide as its last column" {
  letter = Glyph.of('j')
  expect letter.paths.map(path => path.map(point => (point.column, point.row)))
    == [[(2, 4), (2, -1), (1, -2), (0, -2)], [(2, 6)]]
  expect "jL! ".char_list().map(character => Glyph.of(character).width) == [2, 4, 0, 2]
}
