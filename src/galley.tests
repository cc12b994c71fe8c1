fn lines_of(text: Str) -> List<Line> { Galley.of(parser.read_script(text)).lines }

test "each style wraps at its own width" {
  (style, before, after, width) = each(
    (Style.heading, "INT. A\n\n.x", "x", 60),
    (Style.action, "INT. A\n\nx", "x", 60),
    (Style.speaker, "INT. A\n\n@x", "x\nYes.", 38),
    (Style.parenthetical, "INT. A\n\nADE\n(", ")", 25),
    (Style.dialogue, "INT. A\n\nADE\nx", "x", 35),
    (Style.transition, "INT. A\n\n>x", "x", 60),
  )
  extra = each(0, 1)
  lines = lines_of(before + "x".repeat(width - 2 + extra) + after)
  expect lines[1..].count(line => line.style == style) == 1 + extra
}

test "lines know their scene and their element" {
  lines = lines_of("FADE IN:\n\nINT. A\n\nRain.\nWind.\n\nADE\n(low)\n(a) b (c)\n\nINT. B")
  expect lines.map(line => (line.style, line.scene, line.element)) == [
    (:action, none, 0),
    (:heading, 0, 1),
    (:action, 0, 2),
    (:action, 0, 2),
    (:speaker, 0, 3),
    (:parenthetical, 0, 3),
    (:dialogue, 0, 3),
    (:heading, 1, 4),
  ]
}

test "lines are indented by their style" {
  expect lines_of("INT. A\n\nADE\n(low)\nYes.\n\n> O\u{301}").map(line => line.indented()) == [
    "INT. A",
    " ".repeat(22) + "ADE",
    " ".repeat(16) + "(low)",
    " ".repeat(10) + "Yes.",
    " ".repeat(59) + "O\u{301}",
  ]
}

test "marks that a terminal joins into an emoji don't move a transition" {
  (typed, printed) = each(("1\u{fe0f}\u{20e3}", "1\u{20e3}"), ("❤\u{fe0f}", "❤\u{fe0f}"))
  expect lines_of("INT. A\n\n> {typed}")[1].indented() == " ".repeat(59) + printed
}

test "a forced transition of two lines isn't a speech" {
  expect lines_of("INT. A\n\n> FADE OUT.\n> THE END")[1..].map(line => line.indented())
    == ["FADE OUT.".pad_start(60), "THE END".pad_start(60)]
}

const punctuation = " !\"#$%&'()*+,-./:;<=>?@[\\]^_`\{|}~"

test "whatever marks a line starts with, it's set unless it's a section or a synopsis" {
  above = each("", "INT. A\n", "INT. A\n\n", "INT. A\n\nADE\n")
  for first in punctuation.chars {
    for second in punctuation.chars {
      start = "{first}{second}"
      if start is "[[" | "/*" { continue }
      is_dropped = not above.ends_with("ADE\n") and (start == "# " or start.trim().starts_with("="))
      lines = lines_of("{above}{start}rain\n\nINT. B")
      expect (start, lines.any(line => line.text.ends_with("rain"))) == (start, not is_dropped)
    }
  }
}
