fn scene_of(number: Str, estimate: Size, eighths: Size) -> SceneLength {
  SceneLength { number, heading: "INT. A", lines: eighths * 7, eighths, estimate }
}

fn script() -> List<SceneLength> {
  [scene_of("1", 2, 5), scene_of("2", 6, 1), scene_of("2A", 1, 1)]
}

fn day_of(allowance: Size, take scene_numbers: List<Text>) -> Day {
  Day { name: "Mon", allowance, scene_numbers, line: 2 }
}

fn judged(allowance: Size, take numbers: List<Text>) -> Verdict {
  add_up([day_of(allowance, numbers)], script())[0].verdict()
}

test "a day may use all of its allowance, and not an eighth more" {
  expect judged(6, ["2A", "1"]) == :fits
  expect judged(5, ["2A", "1"]) == :now_over
  expect judged(3, ["2A", "1"]) == :now_over
  expect judged(2, ["2A", "1"]) == :still_over
  expect judged(1, ["2"]) == :now_fits
  expect judged(0, []) == :fits
}

test "a scene that's shot on two days counts in full on both" {
  days = add_up([day_of(8, ["1", "2A"]), day_of(8, ["1"])], script())
  expect days.map(day => (day.estimate, day.eighths)) == [(3, 6), (2, 5)]
  expect unscheduled(days, script()) == ["2"]
}

expect judged(8, ["1", "9"]) fails Problem { message: "line 2: the script has no scene 9" }
