import ./drawn

expect as_seen("\u{feff}INT.\u{200b} A\u{2028}b\tc\r\n") == "INT. A\r\nb\tc\r\n"
expect as_seen("\u{200d}a\u{200c}\u{a0}\u{200d}") == "a\u{a0}"
expect as_seen("1\u{fe0f}\u{20e3}") == "1\u{20e3}"

test "accents, and the joiners inside an emoji or a word, are kept" {
  text = each(
    "O\u{323}LA\u{301}",
    "❤\u{fe0f}",
    "❤\u{fe0f}\u{200d}🔥",
    "👩\u{200d}🎤",
    "می\u{200c}روم",
    "🏴\u{e0067}\u{e0062}\u{e0077}\u{e006c}\u{e0073}\u{e007f}",
  )
  expect as_seen(text) == text
}

test "of the invisible characters, just those that shape the one before them stay" {
  shaping = drawn.shaping_chars()
  for char in drawn.invisible_and_control_runs().flat_map(run => run) {
    kept: Text = if shaping.has(char) { "{char}" } else { "" }
    expect as_seen(drawn.riddled("a❤\u{a0}é", char)) == "a❤{kept}\u{a0}é{kept}"
  }
}
