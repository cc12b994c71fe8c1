import ./galley { Galley }

fn lengths_of(text: Str) -> List<(Size, Size)> {
  script = parser.read_script(text)
  laid_out = pages.paginate(Galley.of(script), lines_per_page)
  measure(script.scenes, laid_out).map(length => (length.lines, length.eighths))
}

expect [0, 10, 11, 56, 59, 60].map(lines => to_eighths(lines)) == [1, 1, 2, 8, 8, 9]

test "a scene has the blank above its heading, and none of the opening" {
  expect lengths_of("FADE IN:\n\nINT. A\nINT. B\n\nRain.") == [(2, 1), (4, 1)]
}

test "an empty scene is still an eighth" {
  expect lengths_of("INT. A\n\nRain.\n\nINT. B")[1] == (2, 1)
}

test "(MORE) and (CONT'D) count" {
  expect lengths_of("INT. A\n\nADE\n" + "No.\n".repeat(55)) == [(60, 9)]
}

test "the space left at the foot of a page counts toward no scene" {
  expect lengths_of("INT. A\n\n" + "Rain.\n".repeat(51) + "\nINT. B\n\nWind.") == [(53, 8), (3, 1)]
}

test "tone marks don't lengthen a scene" {
  name = each("Oso", "Ọ̀ṣọ́", "O\u{323}\u{300}s\u{323}o\u{323}\u{301}")

  // Nine of these fill a line of dialogue exactly.
  expect lengths_of("INT. A\n\n@{name}\n" + "{name} ".repeat(9 * 14)) == [(17, 2)]
}
