expect [0, 3, 8, 20].map(eighths => format(eighths)) == ["0", "3/8", "1", "2 4/8"]
expect parse("36/8") == 36

test "a length reads back as it's written" (eighths: Size) {
  expect parse(format(eighths)) == eighths
}

test "anything else is refused" {
  text = each(
    "",
    "-1",
    "4.5",
    "4 1/2",
    "4 8/8",
    "4 4",
    "/8",
    "1/8 1/8",
    "1 2 3/8",
    "72057594037927936",
    "99999999999999999999",
  )
  expect parse(text) is none
}
