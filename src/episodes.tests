// These tests call the real Python.

fn number_of(title_page: Str) -> EpisodeNumber {
  find_number(parser.read_script("{title_page}\n\nINT. A").title_page).0
}

test "an episode's number is one to four digits, which a space or the line's end follows" {
  key = each("Episode:", "EPISODE:", "Title: Eko\n  episode:")
  gap = each("", " ", " \t\u{a0}")
  (digits, number) = each(("4", 4), ("04", 4), ("0004", 4), ("0", 0), ("10", 10), ("9999", 9999))
  rest = each("", " - The Key", "\u{a0}5", "[[blue pages]]")
  expect number_of("{key}{gap}{digits}{rest}") == number
}

test "anything else after Episode: is refused, at its line" {
  value = each("", "four", "4A", "4-5", "4.", "4:", "#4", "+4", "-4", "10000", "00004", "٤", "\n4")
  expect number_of("Title: Eko\n[[blue\npages]]\nEpisode: {value}") fails Problem {
    message: "line 4: give the episode one to four digits, as in Episode: 4",
  }
}

test "a second Episode: line is refused, even if it agrees or has no number" {
  expect number_of("Episode: 4\nTitle: Eko\nepisode:{each(" 4", " 5", "")}") fails Problem {
    message: "line 3: the title page already has an Episode: line",
  }
}

test "only a line that starts with Episode: on the title page counts" {
  other = each(
    "Episodes: 5",
    "Episode 5",
    "Source: Episode: 5",
    "/*\nEpisode: 5\n*/",
    "\nEpisode: 5",
    "INT. B\nEpisode: 5",
  )
  expect number_of("Episode: 4\n{other}") == 4
  expect number_of("Title: Eko\n{other}") fails Problem {
    message: "in a block, the title page needs a line such as Episode: 4",
  }
}
